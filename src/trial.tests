import ./faults

// The lines are written as in a history, with "; " between them.
pub fn steps_of(lines: Str) -> List<Step> {
  var steps = List<Step>()
  for at, written in lines.split_text("; ") {
    steps.push(Step { line_number: at + 1, written, line: history.parse_line(written) })
  }

  steps
}

fn shows(source: Text?, lines: Str, typed: Str = "") -> Bool {
  run(Setup { source, limit: 5, typed }, steps_of(lines)) is not none
}

const rounding = "add 1 A; pick 1; age; age; age"

test "a trial shows a difference only on its last line" {
  expect shows(faults.rounds_up(), rounding, each("", "a"))
  expect shows(faults.rounds_up(), "{rounding}; type a")
  expect not shows(faults.rounds_up(), "{rounding}; type a", "b")
  expect not shows(none, rounding)
}

test "a trial with a refused line, or whose module fails, shows nothing" {
  expect not shows(faults.rounds_up(), "{rounding}; {each("pick 2", "add 1 B")}")
  expect not shows(faults.rounds_up_and_lacks_show(), "{rounding}; show 1")
  expect not shows("", rounding)
}

test "no trial shows a text that a line can't hold" {
  expect not shows(faults.rounds_up(), rounding, each(" a", "a\t", "a\r.", "a\n."))
}

test "a trial doesn't see what an earlier one left in Python" {
  store =
    each("globals()", "vars(builtins)", "vars(sys)", "vars(heapq)", "sys.modules", "os.environ")
  source = faults.hides_ids_in(store)
  expect shows(source, "add 1 A; hide 1; delete 1; add 1 A")
  expect not shows(source, "add 1 A")
}
