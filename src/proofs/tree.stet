// Lemmas that carry a fact about a child's keys up to its parent, whose keys are one byte longer.
part of tree

spec fn filed_below(children: Map<u8, Node>, byte: u8, rest: [u8]) -> [Suggestion] {
  child = children.get(byte) else return []
  child.filed(rest)
}

proof fn other_keys_are_kept(before: Node, here: [Suggestion], children: Map<u8, Node>, key: [u8]) {
  require key.size == 0 or here == before.here
  require every byte: u8 {
    key.size > 0 and byte == key[0] or identical(children.get(byte), before.children.get(byte))
  }

  require key.size == 0 or every rest: AnyKey {
    rest.bytes == key[1..]
      or filed_below(children, key[0], rest.bytes)
        == filed_below(before.children, key[0], rest.bytes)
  }

  claim every other: AnyKey {
    other.bytes == key or filed_in(here, children, other.bytes) == before.filed(other.bytes)
  } by {
    if other.bytes.size > 0 and other.bytes != key {
      rest = AnyKey { bytes: other.bytes[1..] }
      prove filed_in(here, children, other.bytes)
        == filed_below(children, other.bytes[0], rest.bytes)
      prove before.filed(other.bytes) == filed_below(before.children, other.bytes[0], rest.bytes)
      prove if key.size > 0 and other.bytes[0] == key[0] { rest.bytes != key[1..] }
    }
  }
}

proof fn childs_answer_is_best(node: Node, prefix: [u8], answer: [Suggestion]) {
  require prefix.size > 0, node.children.has(prefix[0])
  require node.children[prefix[0]].is_best_under(prefix[1..], answer)
  claim node.is_best_under(prefix, answer)

  child = node.children[prefix[0]]
  prove every rest: AnyKey {
    if prefix[1..].is_prefix_of(rest.bytes) {
      every item in child.filed(rest.bytes) { node.has_under(prefix, item) }
    }
  } by {
    key = AnyKey { bytes: [prefix[0]] + rest.bytes }
    prove node.filed(key.bytes) == child.filed(rest.bytes)
  }
}

proof fn nothing_is_filed(node: Node) {
  require node.best.items.size == 0
  claim every key: AnyKey { node.filed(key.bytes).size == 0 }
}

spec fn is_candidate(here: [Suggestion], children: Map<u8, Node>, item: Suggestion) -> Bool {
  here.has(item) or any _, child in children { child.best.items.has(item) }
}

proof fn candidates_are_filed(here: [Suggestion], children: Map<u8, Node>, items: [Suggestion]) {
  require every item in items { is_candidate(here, children, item) }
  claim every item in items {
    any key: AnyKey { filed_in(here, children, key.bytes).has(item) }
  }

  prove every byte, child in children {
    every rest: AnyKey {
      every item in child.filed(rest.bytes) {
        any key: AnyKey { filed_in(here, children, key.bytes).has(item) }
      }
    }
  } by {
    key = AnyKey { bytes: [byte] + rest.bytes }
    prove filed_in(here, children, key.bytes) == child.filed(rest.bytes)
  }
}

proof fn all_keys_are_aged(before: Node, here: [Suggestion], children: Map<u8, Node>) {
  require is_aged(here, before.here)
  require every byte: u8 { children.has(byte) == before.children.has(byte) }
  require every byte, child in children {
    every rest: AnyKey {
      is_aged(child.filed(rest.bytes), before.children[byte].filed(rest.bytes))
    }
  }

  claim every key: AnyKey {
    is_aged(filed_in(here, children, key.bytes), before.filed(key.bytes))
  }
}
