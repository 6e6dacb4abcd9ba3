import ./old_module { Row }

fn scored(typed: Str, module: Int = 13, tree: Int = 12) -> Answers {
  Answers {
    typed,
    from_module: [Row { id: "1", name: "Rent", score: module }],
    from_tree: [Row { id: "1", name: "Rent", score: tree }],
  }
}

// Each group's texts, with its heading's first.
fn texts(found: [Answers]) -> List<List<Text>> {
  group(found).map(one => [one.first.typed] + one.repeats.map(answers => answers.typed))
}

expect texts([]) == []

test "a text goes under a shorter one that it starts with, by code points" {
  expect texts([scored(""), scored("Rent"), scored("r")]) == [["", "Rent", "r"]]
  expect texts([scored("Rent"), scored("r"), scored("re")]) == [["Rent"], ["r", "re"]]
  expect texts([scored("e"), scored("e\u{301}"), scored("é")]) == [["e", "e\u{301}"], ["é"]]
  expect texts([scored("ren"), scored("rev")]) == [["ren"], ["rev"]]
}

test "a text keeps its own report if either side has another score" {
  expect texts([scored("r"), each(scored("re", module: 14), scored("re", tree: 11))])
    == [["r"], ["re"]]
}

test "the report that a text goes under needn't be the last one" {
  found = [scored(""), scored("r", 38, 37), scored("re"), scored("ren", 38, 37), scored("t")]
  expect texts(found) == [["", "re", "t"], ["r", "ren"]]
}

type Digit = Int where 0 <= it <= 1

test "each text goes under its shortest start that has the same table" (
  tables: [(Digit, Digit)?; 8],
) {
  var found = List<Answers>()
  for at, typed in ["", "A", "a", "aa", "aab", "ab", "b", "ba"] {
    if tables[at] is some((module, tree)) { found.push(scored(typed, module + 2, tree)) }
  }

  var expected = Map<Text, List<Text>>()
  for answers in found {
    starts = List.filled_by(answers.typed.size + 1, end => answers.typed[..end])
    heading = starts.first_where(typed => found.has(Answers { ..answers, typed }))
      else panic("a text starts with itself")
    expected.get_or_insert(heading, []).push(answers.typed)
  }

  expect texts(found) == expected.values()
}
