fn row(id: Str, name: Str, score: Int) -> Row { Row { id, name, score } }

fn agreed(typed: Str, rows: List<Row>) -> Answers {
  Answers { typed, from_scan: rows, from_tree: rows }
}

test "answers that agree are listed once" {
  rows = [row("r1", "Rent", 150), row("r2", "Résumé", 0)]
  expect answers("line 3", agreed("Re", rows)) == """
    line 3: "Re" suggests
      1.  Rent [r1]    150
      2.  Résumé [r2]    0

    """
  expect answers("line 4", agreed("x", [])) == "line 4: \"x\" suggests nothing\n"
}

test "answers that differ are shown side by side, with their scores" {
  from_scan = [row("r1", "Rent", 150), row("r2", "Review", 51), row("r3", "Recap", 0)]
  from_tree = [row("r1", "Rent", 150), row("r2", "Review", 50)]
  expect answers("end", Answers { typed: "re", from_scan, from_tree }) == """
    end: "re" differs
           old module   score  prefix tree  score
       1.  Rent [r1]      150  Rent [r1]      150
    !  2.  Review [r2]     51  Review [r2]     50
    !  3.  Recap [r3]       0  (none)           -

    """
}

test "a history can't send escapes to the terminal" {
  text = answers("end", agreed(each("\u{1b}[2J", "\u{9b}2J"), [row("\u{1b}", "\u{1b}[2J", 0)]))
  expect not text.contains("\u{1b}") and not text.contains("\u{9b}")
}

expect summary(1, 1200, 0) == "1 event, 1,200 lookups compared, no differences\n"
expect summary(2, 1, 1) == "2 events, 1 lookup compared, 1 difference\n"
