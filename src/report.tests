fn row(id: Str, name: Str, score: Int) -> Row { Row { id, name, score } }

fn agreed(typed: Str, rows: List<Row>) -> Answers {
  Answers { typed, from_module: rows, from_tree: rows }
}

test "answers that agree are listed once" {
  rows = [row("r1", "Rent", 150), row("r2", "Résumé", 0)]
  expect answers("line 3", agreed("Re", rows)) == """
    line 3: "Re" suggests
      1.  Rent [r1]    150
      2.  Résumé [r2]    0

    """
  expect answers("line 4", agreed("x", [])) == "line 4: \"x\" suggests nothing\n"
}

test "answers that differ are shown side by side, with their scores" {
  from_module = [row("r1", "Rent", 150), row("r2", "Review", 51), row("r3", "Recap", 0)]
  from_tree = [row("r1", "Rent", 150), row("r2", "Review", 50)]
  expect answers("end", Answers { typed: "re", from_module, from_tree }) == """
    end: "re" differs
           old module   score  prefix tree  score
       1.  Rent [r1]      150  Rent [r1]      150
    !  2.  Review [r2]     51  Review [r2]     50
    !  3.  Recap [r3]       0  (none)           -

    """
}

type Digit = Int where 0 <= it <= 1
type FewRows = List<(Digit, Digit, Digit)> where it.size <= 4

fn rows_of(digits: FewRows) -> List<Row> {
  digits.map(((id, name, score)) => row("id{id}", "Name{name}", score))
}

fn words_at(rows: [Row], at: Int) -> Text {
  if at < rows.size { "{rows[at].name} [{rows[at].id}] {rows[at].score}" } else { "(none) -" }
}

test "a difference shows every row of both sides, and marks just the ranks that differ" (
  module: FewRows,
  tree: FewRows,
) {
  found = Answers { typed: "n", from_module: rows_of(module), from_tree: rows_of(tree) }
  text = answers("end", found)
  lines = text.lines().map(line => line.words().list().join(" "))
  expect (lines[0] == "end: \"n\" differs") == (module != tree)
  if module == tree { return }

  expect lines.size == 2 + max(module.size, tree.size)
  for at, line in lines[2..] {
    mark = if module.get(at) == tree.get(at) { "" } else { "! " }
    expect line
      == "{mark}{at + 1}. {words_at(found.from_module, at)} {words_at(found.from_tree, at)}"
  }
}

test "a history can't send escapes to the terminal" {
  text = answers("end", agreed(each("\u{1b}[2J", "\u{9b}2J"), [row("\u{1b}", "\u{1b}[2J", 0)]))
  expect not text.contains("\u{1b}") and not text.contains("\u{9b}")
}

test "repeats are named on one more line, and quoted as in a heading" {
  first = Answers { typed: "a", from_module: [row("1", "A", 0)], from_tree: [] }
  repeats = ["a\u{1b}", "a\", \"b", "aé"].map(typed => Answers { ..first, typed })
  expect group("end", Group { first }) == answers("end", first)
  expect group("end", Group { first, repeats })
    == answers("end", first) + "  also \"a\u{fffd}\", \"a\", \"b\", \"aé\"\n"
}

expect summary(1, 1200, 0) == "1 event, 1,200 lookups compared, no differences\n"
expect summary(2, 1, 1) == "2 events, 1 lookup compared, 1 difference\n"
