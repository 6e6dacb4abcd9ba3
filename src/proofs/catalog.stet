// Shows that aging the entries and the tree separately leaves them in step.
part of catalog

proof fn aging_keeps_step(before: Catalog, entries: Map<Text, Entry>, root: Node) {
  require every id: Text { entries.has(id) == before.entries.has(id) }
  require every id, entry in before.entries {
    entries.get(id) == Entry { ..entry, suggestion: entry.suggestion.aged() }
  }

  require every key: AnyKey {
    tree.is_aged(root.filed(key.bytes), before.root.filed(key.bytes))
  }

  claim is_in_step(entries, root)
}
