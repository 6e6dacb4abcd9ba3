// The source of the older module, with faults planted in it, and histories to try it on.
import ./history
import ./trial { Step }

const original: [u8] = embed "../legacy/autocomplete.py"

// Replaces each pair's first text by its second.
pub fn patched(edits: [(Str, Str)]) -> Text {
  var source = original.utf8_lossy()
  for (right, wrong) in edits {
    expect source.count(right) == 1
    source = source.replace(right, wrong)
  }

  source
}

pub fn rounds_up() -> Text { patched([("score //= 2", "score = (entry.score + 1) // 2")]) }

// The lines are written as in a history, with "; " between them.
pub fn steps_of(lines: Str) -> List<Step> {
  var steps = List<Step>()
  for at, written in lines.split_text("; ") {
    steps.push(Step { line_number: at + 1, written, line: history.parse_line(written) })
  }

  steps
}
