import ./ranking { Label, Score }

fn named(name: Str, score: Score, aliases: List<Text> = []) -> Entry {
  label = Frozen.of(Label { id: name, name, key: name })
  Entry { suggestion: Suggestion { score, label }, aliases }
}

fn catalog_of(entries: [Entry]) -> Catalog {
  var catalog = Catalog.new(2)
  for entry in entries { catalog.put(entry) }
  catalog
}

fn Catalog.shown(self, prefix: Str) -> Text {
  @suggest(prefix).map(item => "{item.label.name}={item.score}").join(" ")
}

test "an entry appears once, however many of its aliases match" {
  catalog = catalog_of([named("report", 9, ["results", "review", "report"]), named("rent", 1)])
  expect catalog.shown("re") == "report=9 rent=1" and catalog.shown("rev") == "report=9"
}

test "hiding or deleting an entry brings up the next best" {
  var catalog = catalog_of([named("a", 4, ["z"]), named("b", 3), named("c", 2), named("d", 1)])
  catalog.put(Entry { ..named("a", 4, ["z"]), is_hidden: true })
  expect catalog.shown("") == "b=3 c=2" and catalog.shown("z") == ""

  catalog.delete("b")
  expect catalog.shown("") == "c=2 d=1"
}

test "a replaced entry leaves nothing under its old keys" {
  catalog = catalog_of([named("a", 4, ["old"]), named("a", 7, ["new"])])
  expect catalog.shown("") == "a=7" and catalog.shown("n") == "a=7" and catalog.shown("o") == ""
}

test "hidden entries age too" {
  var catalog = catalog_of([named("a", 5), Entry { ..named("b", 9), is_hidden: true }])
  catalog.age()
  catalog.put(Entry { ..catalog.entries["b"], is_hidden: false })
  expect catalog.shown("") == "b=4 a=2"
}
