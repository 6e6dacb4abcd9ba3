// The entries, and the prefix tree that's kept in step with them. All text is already normalized.
part proofs/catalog

import ./ranking { Limit, Suggestion }
import ./tree { AnyKey, Node }

pub data Entry { suggestion: Suggestion, aliases: List<Text> = [], is_hidden: Bool = false }

pub fn Entry.id(self) -> Str { @suggestion.label.id }

pub fn Entry.keys(self) -> List<Text> { @aliases + [@suggestion.label.key] }

fn Entry.visible_keys(self) -> List<Text> {
  if @is_hidden { [] } else { @keys() }
}

pub spec fn Entry.matches(self, prefix: [u8]) -> Bool {
  not @is_hidden
    and (prefix.is_prefix_of(@suggestion.label.key)
      or any alias in @aliases { prefix.is_prefix_of(alias) })
}

spec fn Entry.has_key(self, key: [u8]) -> Bool {
  not @is_hidden
    and (@suggestion.label.key.bytes == key or any alias in @aliases { alias.bytes == key })
}

// The tree recurses once for each byte of a key, so a huge one would overflow the stack.
spec fn Entry.has_short_keys(self) -> Bool {
  @suggestion.label.key.char_count() <= 500
    and every alias in @aliases { alias.char_count() <= 500 }
}

pub type Catalog { pub readonly entries: Map<Text, Entry>, root: Node }
  claim every id, entry in @entries { entry.id() == id }
  claim every _, entry in @entries { entry.has_short_keys() }
  claim is_in_step(@entries, @root)

// The tree holds each visible entry as it is now, under each of its keys, and nothing else.
spec fn is_in_step(entries: Map<Text, Entry>, root: Node) -> Bool {
  every key: AnyKey {
    every item: Suggestion {
      root.filed(key.bytes).has(item) == belongs(entries, key.bytes, item)
    }
  }
}

spec fn belongs(entries: Map<Text, Entry>, key: [u8], item: Suggestion) -> Bool {
  entries.get(item.label.id) is some(entry) and entry.suggestion == item and entry.has_key(key)
}

pub spec fn Catalog.limit(self) -> Int { @root.best.limit }

pub fn Catalog.new(limit: Limit) -> Catalog {
  claim result.limit() == limit and result.entries.is_empty()

  Catalog { entries: Map(), root: Node.new(limit) }
}

// Adds the entry, or replaces the one that has its id.
pub fn Catalog.put(edit self, take entry: Entry) {
  proved require entry.has_short_keys()
  claim @limit() == (old self).limit()
  claim @entries.get((old entry).id()) == old entry
  claim every other: Text {
    other == (old entry).id() or @entries.get(other) == (old @entries).get(other)
  }

  id: Text = entry.id()
  @delete(id)
  file(edit @root, entry)
  @entries[id] = entry
}

pub fn Catalog.delete(edit self, id: Str) {
  claim @limit() == (old self).limit()
  claim not @entries.has(id)
  claim every other: Text {
    other == id or @entries.get(other) == (old @entries).get(other)
  }

  entry = @entries.swap_remove(id) else return
  unfile(edit @root, entry)
}

fn file(edit root: Node, entry: Entry) {
  claim root.best.limit == (old root).best.limit
  claim every key: AnyKey {
    every item: Suggestion {
      root.filed(key.bytes).has(item)
        == ((old root).filed(key.bytes).has(item)
          or item == entry.suggestion and entry.has_key(key.bytes))
    }
  }

  keys = entry.visible_keys()
  for at, name in keys {
    invariant every key: AnyKey {
      every item: Suggestion {
        root.filed(key.bytes).has(item)
          == ((old root).filed(key.bytes).has(item)
            or item == entry.suggestion and any i in 0..at { keys[i].bytes == key.bytes })
      }
    }

    root.insert(name, entry.suggestion)
  }
}

fn unfile(edit root: Node, entry: Entry) {
  claim root.best.limit == (old root).best.limit
  claim every key: AnyKey {
    every item: Suggestion {
      root.filed(key.bytes).has(item)
        == ((old root).filed(key.bytes).has(item)
          and not (item == entry.suggestion and entry.has_key(key.bytes)))
    }
  }

  keys = entry.visible_keys()
  for at, name in keys {
    invariant every key: AnyKey {
      every item: Suggestion {
        root.filed(key.bytes).has(item)
          == ((old root).filed(key.bytes).has(item)
            and not (item == entry.suggestion and any i in 0..at { keys[i].bytes == key.bytes }))
      }
    }

    root.remove(name, entry.suggestion)
  }
}

pub fn Catalog.age(edit self) {
  claim @limit() == (old self).limit()
  claim every id: Text { @entries.has(id) == (old @entries).has(id) }
  claim every id, before in old @entries {
    @entries.get(id) == Entry { ..before, suggestion: before.suggestion.aged() }
  }

  spec before = self
  for _, edit entry in @entries { entry.suggestion = entry.suggestion.aged() }
  @root.age()
  proof aging_keeps_step(before, @entries, @root)
}

pub fn Catalog.suggest(self, prefix: Str) -> [Suggestion] {
  from self

  // Highest score first, and equal scores in alphabetical order.
  claim every j in 0..result.size {
    every i in 0..j {
      result[i].score > result[j].score
        or result[i].score == result[j].score and result[i].label.key <= result[j].label.key
    }
  }

  claim ranking.is_ranked(result) and result.size <= @limit()

  // No entry appears twice.
  claim every j in 0..result.size {
    every i in 0..j { result[i].label.id != result[j].label.id }
  }

  // Each is a visible entry that matches, with the name and score that it has now.
  claim every item in result {
    @entries.get(item.label.id) is some(entry)
      and entry.suggestion == item
      and entry.matches(prefix)
  }

  // A match is only left out if the list is full of better ones.
  claim every _, entry in @entries {
    if entry.matches(prefix) { ranking.accounts_for(result, @limit(), entry.suggestion) }
  }

  @root.best_under(prefix)
}
