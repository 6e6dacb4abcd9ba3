// Lets other tests see what crossed the port.

// Each text that a module has been asked to suggest for, in this test.
pub fn looked_up() -> List<Text> {
  Python.serve_trade.calls.filter_map(call => {
    if call.args.answer is :suggest(typed, _) { typed } else { none }
  })
}
