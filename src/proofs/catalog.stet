// Lemmas that turn facts about what the tree has filed into facts about the entries.
part of catalog

proof fn aging_keeps_step(before: Catalog, entries: Map<Text, Entry>, root: Node) {
  require every id: Text { entries.has(id) == before.entries.has(id) }
  require every id, entry in before.entries {
    entries.get(id) == Entry { ..entry, suggestion: entry.suggestion.aged() }
  }

  require every key: AnyKey {
    tree.is_aged(root.filed(key.bytes), before.root.filed(key.bytes))
  }

  claim is_in_step(entries, root)

  prove every key: AnyKey {
    every i, item in root.filed(key.bytes) { belongs(entries, key.bytes, item) }
  } by {
    earlier = before.root.filed(key.bytes)[i]
    prove before.root.filed(key.bytes).has(earlier)
    prove belongs(before.entries, key.bytes, earlier)
  }

  prove every key: AnyKey {
    every item: Suggestion {
      if belongs(entries, key.bytes, item) { root.filed(key.bytes).has(item) }
    }
  } by {
    earlier = before.entries[item.label.id].suggestion
    prove belongs(before.entries, key.bytes, earlier)
    prove before.root.filed(key.bytes).has(earlier)
    prove item == earlier.aged()
  }
}

proof fn best_items_are_best_entries(catalog: Catalog, prefix: [u8], answer: [Suggestion]) {
  require catalog.root.is_best_under(prefix, answer)
  claim every item in answer {
    catalog.entries.get(item.label.id) is some(entry)
      and entry.suggestion == item
      and entry.matches(prefix)
  }

  claim every _, entry in catalog.entries {
    if entry.matches(prefix) {
      ranking.accounts_for(answer, catalog.limit(), entry.suggestion)
    }
  } by {
    name = AnyKey { bytes: entry.suggestion.label.key.bytes }
    prove belongs(catalog.entries, name.bytes, entry.suggestion)
    prove catalog.root.filed(name.bytes).has(entry.suggestion)
    prove every alias in entry.aliases {
      if prefix.is_prefix_of(alias) {
        ranking.accounts_for(answer, catalog.limit(), entry.suggestion)
      }
    } by {
      key = AnyKey { bytes: alias.bytes }
      prove belongs(catalog.entries, key.bytes, entry.suggestion)
      prove catalog.root.filed(key.bytes).has(entry.suggestion)
    }
  }
}
