// What each event does to the catalog. This is the new counterpart of legacy/autocomplete.py, and
// shares only its normalization.
import ./catalog { Catalog, Entry }
import ./history { Change, Event, Problem }
import ./ranking { Label, Suggestion }
import ./scanner { Legacy }

const pick_points = 100

pub fn apply(edit catalog: Catalog, event: Event) {
  claim if fails { identical(catalog, old catalog) }
  claim if succeeds and event is :change(id, :hide) {
    catalog.entries.get(id) is some(entry) and entry.is_hidden
  }

  claim if succeeds and event is :change(id, :delete) { not catalog.entries.has(id) }

  match event {
    :age => catalog.age()
    :change(id, change) => match changed(id, catalog.entries.get(id), change) {
      some(entry) => catalog.put(entry)
      none => catalog.delete(id)
    }
  }
}

// Returns the entry as it is after the change, or none if it's gone.
fn changed(id: Str, take before: Entry?, change: Change) -> Entry? {
  var entry = before else {
    :add(name) = change else fail Problem.unknown_id
    return Entry { suggestion: Suggestion { score: 0, label: label(id, name) } }
  }

  match change {
    :add(_) => fail Problem.id_in_use
    :pick => entry.suggestion.score += pick_points
    :rename(name) => entry.suggestion.label = label(id, name)
    :alias(name) => entry.aliases.push_unique(Legacy.normalize(name))
    :unalias(name) => {
      key = Legacy.normalize(name)
      entry.aliases.retain(alias => alias != key)
    }
    :hide => entry.is_hidden = true
    :show => entry.is_hidden = false
    :delete => return none
  }

  entry
}

fn label(id: Str, name: Str) -> Frozen<Label> {
  Frozen.of(Label { id, name, key: Legacy.normalize(name) })
}

pub fn suggest(catalog: Catalog, typed: Str) -> [Suggestion] {
  catalog.suggest(Legacy.normalize(typed))
}
