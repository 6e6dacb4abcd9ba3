// Plays some of a history's lines as a new run would, to see whether a text differs after them.
import ./comparison { Answers, Comparison }
import ./history { Line }
import ./old_module { OldModule }
import ./ranking { Limit }
import ./relay

// An event or a `type` line of the user's history. `written` has no white space at either end.
pub data Step { line_number: Int, written: Text, line: Line }

pub spec fn is_in_order(steps: [Step]) -> Bool {
  every j in 0..steps.size {
    every i in 0..j { steps[i].line_number < steps[j].line_number }
  }
}

// What all the trials for one difference share. Each ends by typing `typed`.
pub data Setup { source: Text?, limit: Limit, typed: Text }

pub fn type_line(typed: Str) -> Text {
  if typed.is_empty() { "type" } else { "type {typed}" }
}

// A module's normalization can give a text that no line holds, such as one that starts with a
// space.
fn can_be_typed(text: Str) -> Bool {
  line = history.parse_line(type_line(text)) catch _ { return false }
  line == :typed(text) and not text.has('\n')
}

// Returns the last line's answers if the trial reaches it, and they differ.
pub fn run(setup: Setup, steps: [Step]) -> Answers? {
  claim if result is some(found) { found.differ() and found.typed == setup.typed }
  claim if result is some(found) {
    any play(used, tried) returned last { used == setup and tried == steps and last == found }
  }

  if not can_be_typed(setup.typed) { return none }

  answers = relay.with_process(() => play(setup, steps)) catch _ { return none }
  if answers.differ() { answers } else { none }
}

fn play(setup: Setup, steps: [Step]) -> Answers {
  claim if succeeds { result.typed == setup.typed }
  claim before OldModule.new(loaded) { loaded == setup.source }
  claim before Comparison.look_up(used, _) { used.limit == setup.limit and used.scope == :end }

  var comparison = Comparison.new(setup.limit, :end, setup.source)
  for step in steps {
    match step.line {
      :event(event) => _ = comparison.apply(event)
      :typed(text) => _ = comparison.look_up(text)
      :blank => {}
    }
  }

  comparison.look_up(setup.typed)
}
