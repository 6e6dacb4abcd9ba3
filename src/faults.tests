// The source of the old module, with faults planted in it.

const original: [u8] = embed "../legacy/autocomplete.py"

// Replaces each pair's first text by its second.
pub fn patched(edits: [(Str, Str)]) -> Text {
  var source = original.utf8_lossy()
  for (right, wrong) in edits {
    expect source.count(right) == 1
    source = source.replace(right, wrong)
  }

  source
}

fn ages_to(score: Str) -> Text { patched([("score //= 2", "score = {score}")]) }

pub fn rounds_up() -> Text { ages_to("(entry.score + 1) // 2") }

// A renamed entry is still found by its first name.
pub fn keeps_old_key() -> Text { patched([("entry.key = normalize(name)", "pass")]) }

// Hidden entries take up places among the best.
pub fn hides_too_late() -> Text {
  patched([
    ("if entry.hidden:", "if False:"),
    ("return heapq", "return [entry for entry in heapq"),
    ("e.id))", "e.id)) if not entry.hidden]"),
  ])
}

// An id stays hidden after it's deleted, in a global.
pub fn hides_ids() -> Text {
  patched([
    ("PICK_POINTS = 100", "PICK_POINTS = 100\nHIDDEN = set()"),
    ("self.entries[id].hidden = True", "HIDDEN.add(id)"),
    ("self.entries[id].hidden = False", "HIDDEN.discard(id)"),
    ("if entry.hidden:", "if entry.id in HIDDEN:"),
  ])
}

// An answer is cached until the next `add`.
pub fn remembers_answers() -> Text {
  patched([
    ("self.entries = \{}", "self.entries, self.seen = dict(), dict()"),
    ("= Entry(id, name)", "= Entry(id, name); self.seen.clear()"),
    ("return heapq", "return self.seen.setdefault(prefix, heapq"),
    ("e.id))", "e.id)))"),
  ])
}

// The first time that it's given the text, it normalizes it to the key.
pub fn misnormalizes_once(text: Str, key: Str) -> Text {
  patched([
    ("PICK_POINTS = 100", "PICK_POINTS = 100\nWRONG = \{'{text}': '{key}'}"),
    ("folded = ", "if text in WRONG: return WRONG.pop(text)\n    folded = "),
  ])
}

// It suggests nothing after about one history in three, by a checksum of all the events. So whether
// one cut shows the difference says nothing about whether another does.
pub fn is_erratic() -> Text {
  patched([]) + """
    import zlib
    class Autocomplete(Autocomplete):
        checksum = 0
        def __getattribute__(self, name):
            method = super().__getattribute__(name)
            def call(*args):
                self.checksum = zlib.crc32(repr((name, args)).encode(), self.checksum)
                return [] if name == "suggest" and self.checksum % 3 == 0 else method(*args)
            return call if callable(method) else method
    """
}

// It suggests nothing the first time that it's asked, and is right after that.
pub fn gives_nothing_once() -> Text { first_answers("[]") }

// It suggests an entry that nobody added the first time that it's asked, and is right after that.
pub fn makes_up_entry_once() -> Text { first_answers("[Entry('0', 'A')]") }

fn first_answers(entries: Str) -> Text {
  patched([
    ("self.entries = \{}", "self.entries, self.is_first = dict(), True"),
    (
      "matches = []",
      "if self.is_first: self.is_first = False; return {entries}\n        matches = []",
    ),
  ])
}

// An entry that nobody added matches every text. Its name may have Python's escapes.
pub fn makes_up_entry(name: Str) -> Text {
  patched([("matches = []", "matches = [Entry('0', '{name}')]")])
}

// An id stays hidden after it's deleted, in this mapping of the Python process.
pub fn hides_ids_in(store: Str) -> Text {
  patched([
    ("import heapq", "import builtins, heapq, os, sys"),
    ("self.entries[id].hidden = True", "{store}['hid' + id] = 'yes'"),
    ("if entry.hidden:", "if 'hid' + entry.id in {store}:"),
  ])
}

// Unlike the built-in module, it normalizes "ł" to "l".
pub fn rounds_up_and_folds_polish_l() -> Text {
  rounds_up().replace("casefold()", `casefold().replace("ł", "l")`)
}

// These four round up too, and each uses or changes a library.

pub fn rounds_up_by_decimal() -> Text {
  "import math, numbers\nfrom decimal import Decimal\n" + ages_to(
    "math.ceil(half) if isinstance(half := Decimal(entry.score) / 2, numbers.Number) else 0"
  )
}

pub fn rounds_up_and_wraps_output() -> Text {
  "import io, sys\nsys.stdout = io.TextIOWrapper(sys.stdout.buffer, encoding='utf-8')\n"
    + rounds_up()
}

// Each time that it's loaded in one process, it adds one more before it halves.
pub fn rounds_up_by_patching_counter() -> Text {
  patch = """
    import collections
    plain = collections.Counter.__missing__
    collections.Counter.__missing__ = lambda self, key: plain(self, key) + 1

    """
  patch + ages_to("(entry.score + collections.Counter()[0]) // 2")
}

pub fn rounds_up_after_hide() -> Text {
  patched([
    ("import heapq", "import heapq\nfrom decimal import *"),
    ("hidden = True", "hidden = True; getcontext().rounding = ROUND_UP"),
    ("score //= 2", "score = int((Decimal(entry.score) / 2).to_integral_value())"),
  ])
}

// The rest raise an exception.

pub fn fails_to_normalize() -> Text {
  patched([("folded = ", "raise KeyError(text)\n    folded = ")])
}

// It suggests nothing for the empty text, and raises KeyError for any other.
pub fn fails_unless_empty() -> Text {
  patched([("matches = []", "if prefix: raise KeyError(prefix)\n        return []")])
}

pub fn rounds_up_and_lacks_show() -> Text { rounds_up() + "del Autocomplete.show" }

pub fn rounds_up_and_fails_on(typed: Str, exception: Str = "AssertionError") -> Text {
  rounds_up().replace("prefix = ", "if typed == '{typed}': raise {exception}\n        prefix = ")
}

// Asking its exception for a message raises another.
pub fn rounds_up_and_fails_badly_on(typed: Str) -> Text {
  "class NoIndex(Exception):\n    def __str__(self): return self.text\n"
    + rounds_up_and_fails_on(typed, "NoIndex()")
}
