// The source of the old module, with faults planted in it, and histories to try it on.
import ./history
import ./scanner { Python }
import ./trial { Step }

const original: [u8] = embed "../legacy/autocomplete.py"

// Replaces each pair's first text by its second.
pub fn patched(edits: [(Str, Str)]) -> Text {
  var source = original.utf8_lossy()
  for (right, wrong) in edits {
    expect source.count(right) == 1
    source = source.replace(right, wrong)
  }

  source
}

pub fn rounds_up() -> Text { patched([("score //= 2", "score = (entry.score + 1) // 2")]) }

// A renamed entry is still found by its first name.
pub fn keeps_old_key() -> Text { patched([("entry.key = normalize(name)", "pass")]) }

// Hidden entries take up places among the best.
pub fn hides_too_late() -> Text {
  patched([
    ("if entry.hidden:", "if False:"),
    ("return heapq", "return [entry for entry in heapq"),
    ("e.id))", "e.id)) if not entry.hidden]"),
  ])
}

// An id stays hidden after it's deleted, in a global.
pub fn hides_ids() -> Text {
  patched([
    ("PICK_POINTS = 100", "PICK_POINTS = 100\nHIDDEN = set()"),
    ("self.entries[id].hidden = True", "HIDDEN.add(id)"),
    ("self.entries[id].hidden = False", "HIDDEN.discard(id)"),
    ("if entry.hidden:", "if entry.id in HIDDEN:"),
  ])
}

// An answer is cached until the next `add`.
pub fn remembers_answers() -> Text {
  patched([
    ("self.entries = \{}", "self.entries, self.seen = dict(), dict()"),
    ("= Entry(id, name)", "= Entry(id, name); self.seen.clear()"),
    ("return heapq", "return self.seen.setdefault(prefix, heapq"),
    ("e.id))", "e.id)))"),
  ])
}

// The first time that it's given the text, it normalizes it to the key.
pub fn misnormalizes_once(text: Str, key: Str) -> Text {
  patched([
    ("PICK_POINTS = 100", "PICK_POINTS = 100\nWRONG = \{'{text}': '{key}'}"),
    ("folded = ", "if text in WRONG: return WRONG.pop(text)\n    folded = "),
  ])
}

// It suggests nothing after about one history in three, by a checksum of all the events. So whether
// one cut shows the difference says nothing about whether another does.
pub fn is_erratic() -> Text {
  patched([]) + """
    import zlib
    class Autocomplete(Autocomplete):
        checksum = 0
        def __getattribute__(self, name):
            method = super().__getattribute__(name)
            def call(*args):
                self.checksum = zlib.crc32(repr((name, args)).encode(), self.checksum)
                return [] if name == "suggest" and self.checksum % 3 == 0 else method(*args)
            return call if callable(method) else method
    """
}

// Each text that a module has been asked to suggest for, in this test.
pub fn looked_up() -> List<Text> {
  Python.serve_trade.calls.filter_map(call => {
    if call.args.answer is :suggest(typed, _) { typed } else { none }
  })
}

// The lines are written as in a history, with "; " between them.
pub fn steps_of(lines: Str) -> List<Step> {
  var steps = List<Step>()
  for at, written in lines.split_text("; ") {
    steps.push(Step { line_number: at + 1, written, line: history.parse_line(written) })
  }

  steps
}
