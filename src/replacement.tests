import ./relay { with_process }

// Applies events that are written as in a history, with "; " between them.
fn after(events: Str) -> Catalog {
  with_process(() => {
    module = OldModule.new(none)
    var catalog = Catalog.new(2)
    for line in events.split(';') {
      :event(event) = history.parse_line(line) else panic("these tests only have events")
      apply(edit catalog, event, module)
    }

    catalog
  })
}

fn shown(events: Str, typed: Str) -> Text {
  catalog = after(events)
  rows = with_process(() => suggest(catalog, typed, OldModule.new(none)))
  rows.map(row => "{row.name}={row.score}").join(" ")
}

// Ties ignore case and accents.
expect shown("add 1 Fig; add 2 éclair; add 3 Grape", "") == "éclair=0 Fig=0"
expect shown("add 1 Éclair", " ECL") == "Éclair=0"

// An accent that Unicode can't split off is kept.
expect shown("add 1 Łódź", "lo") == "" and shown("add 1 Łódź", "ło") == "Łódź=0"
expect shown("add 1 Øre; add 2 Zed", "") == "Zed=0 Øre=0"

// Keyboards follow an emoji with the invisible mark U+FE0F.
expect shown("add 1 ⭐\u{fe0f} Favorites", "fav") == "⭐\u{fe0f} Favorites=0"
expect shown("add 1 A", "❤\u{fe0f}") == "A=0"

// A recent pick outweighs older ones.
expect shown("add 1 A; add 2 B; pick 1; pick 1; pick 1; age; age; pick 2", "") == "B=100 A=75"

test "a rename keeps the score and the aliases, and moves the entry among its ties" {
  events = "add 1 Apple; add 2 Mango; alias 1 Fruit; pick 1; pick 2; rename 1 Pear"
  expect shown(events, "") == "Mango=100 Pear=100"
  expect shown(events, "a") == "" and shown(events, "fr") == "Pear=100"
}

test "aliases are compared in their normalized form" {
  expect shown("add 1 A; alias 1 Café; alias 1 CAFE; unalias 1 cafe!", "c") == ""
  expect shown("add 1 A; alias 1 Café; unalias 1 caf", "c") == "A=0"
}

test "removing an alias that equals the name leaves the name" {
  expect shown("add 1 Plan; alias 1 plan; unalias 1 plan", "p") == "Plan=0"
}

test "a hidden entry stays hidden through other changes, which count once it's shown" {
  events = "add 1 A; add 2 B; add 3 C; hide 1; pick 1; age; rename 1 Z; alias 1 Y"
  expect shown(events, "") == "B=0 C=0" and shown(events, "y") == ""
  expect shown("{events}; show 1", "") == "Z=50 B=0"
}

test "a deleted id starts afresh" {
  events = "add 1 A; alias 1 B; pick 1; hide 1; delete 1; add 1 C"
  expect shown(events, "") == "C=0" and shown(events, "b") == ""
}

expect after("add 1 A; add 1 B") fails Problem.id_in_use

expect after(
  "add 1 A; delete 1; {each("pick 1", "delete 1", "rename 1 B")}"
) fails Problem.unknown_id
