// These call the real Python module.
import glue
import unicode
import ./relay { with_process }

fn normalized(text: Str) -> Text { with_process(() => OldModule.new(none).normalize(text)) }

expect normalized("  Café   REPORT ") == "cafe report"
expect normalized("Cafe\u{301}") == "cafe"
expect normalized("Q1/Q2—plan (draft)") == "q1 q2 plan draft"
expect normalized("O'Brien’s Straße") == "obriens strasse"
expect normalized("Oﬃce™ ２") == "officetm 2"
expect normalized("会議 Отчёт") == "会議 отчет"
expect normalized("?!") == ""

// These marks are vowels, and belong to their words.
expect normalized("किताब วัน") == "किताब วัน"

test "no mark makes or starts a word without a letter or a digit" {
  with_process(() => {
    module = OldModule.new(none)
    for point in 0..0x110000 {
      mark = Char.of(u32(point)) else continue
      if not unicode.category(mark).label.starts_with("M") { continue }
      if mark == '\u{345}' { continue }  // Case folding turns this one into the letter iota.

      expect module.normalize("{mark} ⭐{mark}{mark} a -{mark}b") == "a b"
    }
  })
}

type ShortText = Text where it.size <= 64

// The comparison types the prefixes of normalized names, and relies on this to reach every branch.
test "a prefix of normalized text is normalized, apart from a space at its end" (text: ShortText) {
  with_process(() => {
    module = OldModule.new(none)
    key = module.normalize(text)
    var prefix = ""
    for char in key.chars {
      prefix.push_char(char)
      expect module.normalize(prefix) == prefix.trim_suffix(" ")
    }
  })
}

// Generated text only reaches a few of the characters that decompose or fold into others.
test "normalizing again changes nothing, for any character" {
  with_process(() => {
    module = OldModule.new(none)
    for first in 0..0x110000 by 0x1000 {
      var text = ""
      for point in first..first + 0x1000 {
        if Char.of(u32(point)) is some(char) { text.push_char(char) }
      }

      key = module.normalize(text)
      expect module.normalize(key) == key
    }
  })
}

test "the old module ranks by score, and lists an entry once" {
  with_process(() => {
    var module = OldModule.new(none)
    module.apply(:change("1", :add("Rent")))
    module.apply(:change("2", :add("Review")))
    module.apply(:change("3", :add("récap")))
    module.apply(:change("2", :alias("Results")))
    module.apply(:change("2", :pick))
    module.apply(:age)
    expect module.suggest("RE", 2)
      == [Row { id: "2", name: "Review", score: 50 }, Row { id: "3", name: "récap", score: 0 }]

    module.apply(:change("2", :hide))
    expect module.suggest("re", 2).map(row => row.name) == ["récap", "Rent"]
  })
}

test "an exception in Python comes back as a failure" {
  with_process(() => {
    var module = OldModule.new(none)
    expect module.apply(:change("nobody", :pick)) fails glue.LibraryError { .. }
  })
}
