// What each event does to the catalog. This is the new counterpart of legacy/autocomplete.py, and
// shares only its normalization.
import glue
import ./catalog { Catalog, Entry }
import ./history { Change, Event, Problem, max_name_length }
import ./old_module { OldModule, Row, module_failed, normalized_to }
import ./ranking { Label, Suggestion }

const pick_points = 100

pub fn apply(edit catalog: Catalog, event: Event, module: OldModule) {
  claim if fails { identical(catalog, old catalog) }
  claim catalog.limit() == (old catalog).limit()

  // An event is refused exactly when its id is wrong or its name is too long. Any other is
  // accepted, unless Python fails.
  claim (fails Problem.id_in_use)
    == (event is :change(id, :add(_)) and (old catalog).entries.has(id))
  claim (fails Problem.unknown_id)
    == (event is :change(id, change)
      and change is not :add(_)
      and not (old catalog).entries.has(id))
  claim (fails Problem.name_too_long) == gives_long_name(event)
  claim succeeds
    or fails Problem.id_in_use
    or fails Problem.unknown_id
    or fails Problem.name_too_long
    or OldModule.normalize failed _
  claim module_failed() == (fails glue.LibraryError)

  claim if succeeds and event is :change(id, change) {
    has_effect(id, change, (old catalog).entries.get(id), catalog.entries.get(id))
  }

  // A change to one entry leaves the others alone.
  claim if event is :change(id, _) {
    every other: Text {
      other == id or catalog.entries.get(other) == (old catalog).entries.get(other)
    }
  }

  claim if event is :age {
    succeeds and is_halved((old catalog).entries, catalog.entries)
  }

  match event {
    :age => catalog.age()
    :change(id, change) => match changed(id, catalog.entries.get(id), change, module) {
      some(entry) => catalog.put(entry)
      none => catalog.delete(id)
    }
  }
}

// The name that an event gives to an entry. The one in an `unalias` is only taken away.
pub spec fn given_name(event: Event) -> Str? {
  if event is :change(_, :add(name) | :rename(name) | :alias(name)) { name } else { none }
}

// The limit is the one in README.md, and is deliberately not taken from the code.
spec fn gives_long_name(event: Event) -> Bool {
  given_name(event) is some(name)
    and any OldModule.normalize(_, text) returned key { text == name and key.char_count() > 500 }
}

// What a change does to its entry, and that it does nothing more. The numbers here and in
// `is_halved` are those in README.md, and are deliberately not taken from the code.
spec fn has_effect(id: Str, change: Change, before: Entry?, after: Entry?) -> Bool {
  match (change, before, after) {
    (:add(name), none, some(now)) => is_named(now, id, name)
      and now.suggestion.score == 0
      and now.aliases == []
      and not now.is_hidden
    (:pick, some(was), some(now)) => now.suggestion.score == was.suggestion.score + 100
      and now.suggestion.label == was.suggestion.label
      and now == Entry { ..was, suggestion: now.suggestion }
    (:rename(name), some(was), some(now)) => is_named(now, id, name)
      and now.suggestion.score == was.suggestion.score
      and now == Entry { ..was, suggestion: now.suggestion }
    (:alias(name), some(was), some(now)) => sets_alias(was, now, name, is_alias: true)
    (:unalias(name), some(was), some(now)) => sets_alias(was, now, name, is_alias: false)
    (:hide, some(was), some(now)) => now == Entry { ..was, is_hidden: true }
    (:show, some(was), some(now)) => now == Entry { ..was, is_hidden: false }
    (:delete, some(_), none) => true
    else => false
  }
}

spec fn is_named(entry: Entry, id: Str, name: Str) -> Bool {
  named = entry.suggestion.label
  named.id == id and named.name == name and normalized_to(name, named.key)
}

// The only thing that changes is whether the normalized name is an alias.
spec fn sets_alias(was: Entry, now: Entry, name: Str, is_alias: Bool) -> Bool {
  now == Entry { ..was, aliases: now.aliases }
    and any OldModule.normalize(_, text) returned key {
      text == name and every alias: Text {
        now.aliases.has(alias) == if alias == key { is_alias } else { was.aliases.has(alias) }
      }
    }
}

// Every score is halved, rounding down, and nothing else changes.
spec fn is_halved(before: Map<Text, Entry>, after: Map<Text, Entry>) -> Bool {
  (every id, _ in after { before.has(id) }) and every id, was in before {
    after.get(id) is some(now)
      and 0 <= was.suggestion.score - 2 * now.suggestion.score <= 1
      and now.suggestion.label == was.suggestion.label
      and now == Entry { ..was, suggestion: now.suggestion }
  }
}

// Returns the entry as it is after the change, or none if it's gone.
fn changed(id: Str, take before: Entry?, change: Change, module: OldModule) -> Entry? {
  var entry = before else {
    :add(name) = change else fail Problem.unknown_id
    return Entry { suggestion: Suggestion { score: 0, label: label(id, name, module) } }
  }

  match change {
    :add(_) => fail Problem.id_in_use
    :pick => entry.suggestion.score += pick_points
    :rename(name) => entry.suggestion.label = label(id, name, module)
    :alias(name) => entry.aliases.push_unique(checked_key(name, module))
    :unalias(name) => {
      key = module.normalize(name)
      entry.aliases.retain(alias => alias != key)
    }
    :hide => entry.is_hidden = true
    :show => entry.is_hidden = false
    :delete => return none
  }

  entry
}

fn label(id: Str, name: Str, module: OldModule) -> Frozen<Label> {
  Frozen.of(Label { id, name, key: checked_key(name, module) })
}

fn checked_key(name: Str, module: OldModule) -> Text {
  key = module.normalize(name)
  if key.char_count() > max_name_length { fail Problem.name_too_long }
  key
}

pub fn suggest(catalog: Catalog, typed: Str, module: OldModule) -> List<Row> {
  claim fails == module_failed()
  claim if succeeds { is_answer(catalog.entries, typed, catalog.limit(), result) }

  catalog.suggest(module.normalize(typed)).map(item => {
    Row { id: item.label.id, name: item.label.name, score: item.score }
  })
}

// The rows are the best for the typed text, as the old module normalizes it.
pub spec fn is_answer(entries: Map<Text, Entry>, typed: Str, limit: Int, rows: [Row]) -> Bool {
  any OldModule.normalize(_, text) returned prefix {
    text == typed and are_best(entries, prefix, limit, rows)
  }
}

spec fn are_best(entries: Map<Text, Entry>, prefix: Str, limit: Int, rows: [Row]) -> Bool {
  // Each row is a visible entry that matches, with the name and score that it has now.
  are_current = every row in rows {
    entries.get(row.id) is some(entry)
      and entry.matches(prefix)
      and row.name == entry.suggestion.label.name
      and row.score == entry.suggestion.score
  }

  // They're in order, and no entry appears twice.
  are_ranked = every j in 0..rows.size {
    every i in 0..j {
      rows[i].id != rows[j].id and is_above(entries, rows[i].id, rows[j].id)
    }
  }

  // A match is only left out if the list is full of better ones.
  are_complete = every id, entry in entries {
    not entry.matches(prefix)
      or (any row in rows { row.id == id })
      or rows.size == limit and every row in rows { is_above(entries, row.id, id) }
  }

  rows.size <= limit and are_current and are_ranked and are_complete
}

spec fn is_above(entries: Map<Text, Entry>, id: Str, other_id: Str) -> Bool {
  entries.get(id) is some(entry)
    and entries.get(other_id) is some(other)
    and entry.suggestion.outranks(other.suggestion)
}
