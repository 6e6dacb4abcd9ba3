// The names that the history has given each entry, in their normalized form. They're worked out
// from the events alone, so that a name is still compared when one side has lost it.
import ./history { Event }
import ./scanner { Legacy }

pub data Names { key: Text, aliases: Set<Text> = Set() }

pub type Roster { pub readonly entries: Map<Text, Names> }

pub fn Roster.new() -> Roster { Roster { entries: Map() } }

pub fn Roster.keys_of(self, id: Str) -> List<Text> {
  names = @entries.get(id) else return []
  names.aliases.keys() + [names.key]
}

// Refusing a wrong id is left to the caller.
pub fn Roster.apply(edit self, event: Event) {
  :change(id, change) = event else return
  if change is :add(name) { @entries[id] = Names { key: Legacy.normalize(name) } }

  edit names = @entries.get(id) else return
  match change {
    :rename(name) => names.key = Legacy.normalize(name)
    :alias(name) => names.aliases.add(Legacy.normalize(name))
    :unalias(name) => names.aliases.swap_remove(Legacy.normalize(name))
    :delete => _ = @entries.swap_remove(id)
    :add(_) | :pick | :hide | :show => {}
  }
}
