// The names that the history has given each entry, in their normalized form. They're worked out
// from the events alone, so that a name is still compared when one side has lost it.
import ./history { Change, Event }
import ./old_module { OldModule, module_failed, normalized_to }

pub data Names { key: Text, aliases: Set<Text> = Set() }

pub type Roster { pub readonly entries: Map<Text, Names> }

pub fn Roster.new() -> Roster { Roster { entries: Map() } }

// The key is the entry's name or one of its aliases.
pub spec fn Roster.has_key(self, id: Str, key: Str) -> Bool {
  @entries.get(id) is some(names) and (names.key == key or names.aliases.has(key))
}

pub fn Roster.keys_of(self, id: Str) -> List<Text> {
  claim every key: Text { result.has(key) == @has_key(id, key) }

  names = @entries.get(id) else return []
  names.aliases.keys() + [names.key]
}

// A name is recorded even if its id is new here. Refusing a wrong id is left to the caller.
pub fn Roster.apply(edit self, event: Event, module: OldModule) {
  claim fails == module_failed()

  // Each name that's given is recorded.
  claim if succeeds and event is :change(id, :add(name) | :rename(name)) {
    @entries.get(id) is some(names) and normalized_to(name, names.key)
  }

  claim if succeeds and event is :change(id, :alias(name)) {
    @entries.get(id) is some(names) and any key in names.aliases { normalized_to(name, key) }
  }

  claim if succeeds {
    every id, was in old @entries { is_kept(was, @entries.get(id), change_to(id, event)) }
  }

  :change(id, change) = event else return
  edit names = @entries.get_or_insert(id, Names { key: "" })
  match change {
    :add(name) => names = Names { key: module.normalize(name) }
    :rename(name) => names.key = module.normalize(name)
    :alias(name) => names.aliases.add(module.normalize(name))
    :unalias(name) => names.aliases.swap_remove(module.normalize(name))
    :delete => _ = @entries.swap_remove(id)
    :pick | :hide | :show => {}
  }
}

spec fn change_to(id: Str, event: Event) -> Change? {
  if event is :change(changed, change) and changed == id { change } else { none }
}

// A name or an alias is only dropped by a change that takes it away.
spec fn is_kept(was: Names, after: Names?, change: Change?) -> Bool {
  change is some(:delete | :add(_))
    or after is some(now)
      and (now.key == was.key or change is some(:rename(_)))
      and every alias in was.aliases {
        now.aliases.has(alias) or change is some(:unalias(name)) and normalized_to(name, alias)
      }
}
