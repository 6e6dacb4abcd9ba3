// The text that the command prints. Names come from the history, so control characters in them are
// replaced. `place` says where in the history a lookup was made.
import printf
import unicode
import ./brief { Group }
import ./comparison { Answers }
import ./old_module { Row }
import ./shrink { Example }
import ./trial

// Shows one list if the two sides agree, and otherwise both, with a ! on each rank that differs.
pub fn answers(place: Str, found: Answers) -> Text {
  heading = "{place}: {quoted(found.typed)}"
  if found.differ() { return "{heading} differs\n{side_by_side(found)}" }
  if found.from_tree.is_empty() { return "{heading} suggests nothing\n" }

  var rows = List<List<Text>>()
  for at, row in found.from_tree { rows.push(["  {at + 1}."] + cells(row)) }
  "{heading} suggests\n{unicode.format_table(rows, [:right, :left, :right])}"
}

// The first text's report, and a line that names the others, if there are any.
pub fn group(place: Str, shown: Group) -> Text {
  first = answers(place, shown.first)
  if shown.repeats.is_empty() { return first }
  "{first}  also {shown.repeats.map(repeat => quoted(repeat.typed)).join(", ")}\n"
}

fn quoted(typed: Str) -> Text { "\"{printf.replace_control_chars(typed)}\"" }

fn side_by_side(found: Answers) -> Text {
  var rows: List<List<Text>> = [["", "", "old module", "score", "prefix tree", "score"]]
  for at in 0..max(found.from_module.size, found.from_tree.size) {
    module = found.from_module.get(at)
    tree = found.from_tree.get(at)
    mark = if module == tree { " " } else { "!" }
    rows.push([mark, "{at + 1}."] + cells(module) + cells(tree))
  }

  unicode.format_table(rows, [:left, :right, :left, :right, :left, :right])
}

fn cells(row: Row?) -> List<Text> {
  shown = row else return ["(none)", "-"]
  ["{shown.name} [{shown.id}]", "{shown.score}"]
}

// A history that can be saved and run, so outside its comments it keeps any control characters.
pub fn cut_down(place: Str, example: Example) -> Text {
  var lines = example.steps.map(step => step.written)
  lines.push(trial.type_line(example.answers.typed))
  difference = answers("line {lines.size}", example.answers)
  for line in difference.lines() { lines.push("# {line}") }

  "{lines.join("\n")}\n# first seen at {place}\n"
}

pub fn summary(events: Int, lookups: Int, differences: Int) -> Text {
  verdict = if differences == 0 {
    "no differences"
  } else {
    differences.with_noun("difference", "differences")
  }

  "{events.with_noun("event", "events")}, {lookups.with_noun("lookup", "lookups")} compared, {verdict}\n"
}
