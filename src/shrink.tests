import ./faults
import ./trial { steps_of }

fn kept(source: Text, lines: Str) -> Text? {
  example = try cut_down(Setup { source, limit: 1, typed: "" }, steps_of(lines))
  example.steps.map(step => step.written).join("; ")
}

expect kept(faults.rounds_up(), "add 1 A; pick 1; age") is none

expect kept(faults.rounds_up(), "add 2 B; add 1 A; age; pick 1; type a; age; hide 2; age; age")
  == "add 1 A; pick 1; age; age; age"

// A lookup is kept if the module remembers it.
expect kept(faults.remembers_answers(), "add 1 A; type a; type; hide 1") == "add 1 A; type; hide 1"

// If a module is wrong from the start, no line is needed.
expect kept(faults.makes_up_entry("A"), "add 1 B; age") == ""

test "an entry's events end at its delete" {
  steps = steps_of("add 1 A; add 2 B; pick 1; age; delete 1; add 1 C; type 1; pick 1")
  (at, left) = each((0, "2 4 6 7 8"), (1, "1 3 4 5 6 7 8"), (5, "1 2 3 4 5 7"))
  expect Cut.entry.apply(steps, at).map(step => "{step.line_number}").join(" ") == left
}

expect without_wrong_ids(steps_of("pick 1; add 1 A; add 1 B; age; delete 1; hide 1; add 1 C"))
    .map(step => step.line_number)
  == [2, 4, 5, 7]

const forms: List<Text> = [
  "pick #", "pick #", "age", "age", "age", "hide #", "show #", "delete #", "rename # B", "type",
]

type Form = Int where 0 <= it < 10
type Id = Int where 1 <= it <= 3

// An entry is added before any other line that's drawn for it, so that none is refused.
fn history_of(draws: [(Form, Id)]) -> List<Step> {
  var lines = List<Text>(), ids = Set<Int>()
  for (form, id) in draws {
    if not ids.has(id) { lines.push("add {id} A{id}") }
    ids.add(id)
    lines.push(forms[form].replace("#", "{id}"))
    if forms[form] == "delete #" { ids.swap_remove(id) }
  }

  steps_of(lines.join("; "))
}

// What's left by each cut that NOTES.md lists. This goes by the words of the lines, and shares no
// logic with the code, so keep it that way.
fn plain_cuts(steps: [Step]) -> List<List<Step>> {
  var cuts = List<List<Step>>(), entries = Map<Text, List<Step>>()
  for at, step in steps {
    cuts.push([step])
    if at > 0 { cuts.push([steps[at - 1], step]) }
    match step.written.words().list() {
      ["delete", id] => cuts.push((entries.swap_remove(id) else panic("it was added")) + [step])
      [verb, id, ..] if verb != "type" => entries.get_or_insert(id, []).push(step)
      else => {}
    }
  }

  (cuts + entries.values()).map(cut => steps.filter(step => not cut.has(step)))
}

test "what's kept is the history's own lines, shows the difference, and allows no cut" (
  draws: [(Form, Id); 12],
) {
  set_time_limit(120s)
  source = each(
    faults.rounds_up(),
    faults.hides_too_late(),
    faults.hides_ids(),
    faults.remembers_answers(),
    faults.is_erratic(),
  )
  setup = Setup { source, limit: 1, typed: "" }
  played = history_of(draws)
  example = cut_down(setup, played) else {
    expect trial.run(setup, played) is none
    return
  }

  expect example.steps == played.filter(step => example.steps.has(step))
  expect trial.run(setup, example.steps) == example.answers
  for steps in plain_cuts(example.steps) { expect trial.run(setup, steps) is none }
}
