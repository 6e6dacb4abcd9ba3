// A prefix tree with one branch for each byte of a key. Every node keeps the best few suggestions
// that are filed at it or below it, so a lookup only walks down the prefix.
part proofs/tree

import ./ranking { Limit, Shortlist, Suggestion }

// Stands for a key of any length in a claim.
pub spec data AnyKey { bytes: List<u8> }

pub type Node {
  here: List<Suggestion>,  // These are filed under the key that ends at this node.
  children: Map<u8, Node>,
  pub readonly best: Shortlist,
}
  claim every _, child in @children { child.best.limit == @best.limit }
  // The shortlist has nothing stale, and misses nothing.
  claim every item in @best.items {
    any key: AnyKey { filed_in(@here, @children, key.bytes).has(item) }
  }
  claim every key: AnyKey {
    every item in filed_in(@here, @children, key.bytes) { @best.covers(item) }
  }

spec fn filed_in(here: [Suggestion], children: Map<u8, Node>, key: [u8]) -> [Suggestion] {
  decreases key.size

  if key.size == 0 { return here }
  child = children.get(key[0]) else return []
  filed_in(child.here, child.children, key[1..])
}

// The suggestions that are filed under exactly this key.
pub spec fn Node.filed(self, key: [u8]) -> [Suggestion] { filed_in(@here, @children, key) }

pub fn Node.new(limit: Limit) -> Node {
  claim result.best.limit == limit
  claim every key: AnyKey { result.filed(key.bytes).size == 0 }

  Node { here: [], children: Map(), best: Shortlist.new(limit) }
}

// Whether the item is filed under some key that starts with the prefix.
pub spec fn Node.has_under(self, prefix: [u8], item: Suggestion) -> Bool {
  any key: AnyKey {
    prefix.is_prefix_of(key.bytes) and @filed(key.bytes).has(item)
  }
}

// Whether the answer is exactly the best few of all that's filed under the prefix.
pub spec fn Node.is_best_under(self, prefix: [u8], answer: [Suggestion]) -> Bool {
  answer.size <= @best.limit
    and ranking.is_ranked(answer)
    and (every item in answer { @has_under(prefix, item) })
    and every key: AnyKey {
      if prefix.is_prefix_of(key.bytes) {
        every item in @filed(key.bytes) { ranking.accounts_for(answer, @best.limit, item) }
      }
    }
}

pub fn Node.insert(edit self, key: [u8], item: Suggestion) {
  claim @best.limit == old @best.limit
  claim @filed(key) == (old self).filed(key) + [item]
  claim every other: AnyKey {
    other.bytes == key or @filed(other.bytes) == (old self).filed(other.bytes)
  }

  spec before = self
  if key.is_empty() {
    @here.push(item)
  } else {
    limit = @best.limit
    edit child = @children.get_or_insert_by(key[0], () => Node.new(limit))
    child.insert(key[1..], item)
  }

  proof other_keys_are_kept(before, @here, @children, key)
  prove filed_in(@here, @children, key) == before.filed(key) + [item]
  prove filed_in(@here, @children, AnyKey { bytes: key }.bytes).has(item)
  @best.offer(item)
}

pub fn Node.remove(edit self, key: [u8], item: Suggestion) {
  claim @best.limit == old @best.limit
  claim @filed(key) == (old self).filed(key).filter(other => other != item)
  claim every other: AnyKey {
    other.bytes == key or @filed(other.bytes) == (old self).filed(other.bytes)
  }

  spec before = self
  if key.is_empty() {
    @here.retain(other => other != item)
  } else {
    edit child = @children.get(key[0]) else return
    child.remove(key[1..], item)
    if child.best.items.is_empty() {
      proof nothing_is_filed(child)
      _ = @children.swap_remove(key[0])
    }
  }

  proof other_keys_are_kept(before, @here, @children, key)
  prove filed_in(@here, @children, key) == before.filed(key).filter(other => other != item)
  if @best.items.has(item) { @best = best_of(@here, @children, @best.limit) }
}

// Rounding makes new ties, which can let in an item that was left out before. So the shortlists
// can't just be aged where they are, and are rebuilt from the leaves up.
pub fn Node.age(edit self) {
  claim @best.limit == old @best.limit
  claim every key: AnyKey { is_aged(@filed(key.bytes), (old self).filed(key.bytes)) }

  spec before = self
  @here = @here.map(item => item.aged())
  for _, edit child in @children { child.age() }

  proof all_keys_are_aged(before, @here, @children)
  @best = best_of(@here, @children, @best.limit)
}

pub spec fn is_aged(after: [Suggestion], before: [Suggestion]) -> Bool {
  after.size == before.size and every i in 0..after.size { after[i] == before[i].aged() }
}

// Works out a node's shortlist afresh. It only needs the children's shortlists, not their subtrees.
fn best_of(here: [Suggestion], children: Map<u8, Node>, limit: Limit) -> Shortlist {
  proved require every _, child in children { child.best.limit == limit }
  claim result.limit == limit
  claim every item in result.items {
    any key: AnyKey { filed_in(here, children, key.bytes).has(item) }
  }

  claim every key: AnyKey {
    every item in filed_in(here, children, key.bytes) { result.covers(item) }
  }

  var best = Shortlist.new(limit)
  for item in here {
    invariant best.limit == limit

    best.offer(item)
  }

  for _, child in children {
    // All that's listed comes from this node or from a child's shortlist, so none of it is stale.
    invariant every listed in best.items { is_candidate(here, children, listed) }
    invariant every offered in here { best.covers(offered) }
    invariant every byte, merged in children {
      _rest.has(byte) or every item: Suggestion {
        if merged.best.covers(item) { best.covers(item) }
      }
    }

    best.merge(child.best)
  }

  proof candidates_are_filed(here, children, best.items)
  best
}

pub fn Node.best_under(self, prefix: [u8]) -> [Suggestion] {
  from self
  claim @is_best_under(prefix, result)

  if prefix.is_empty() { return @best.items }
  child = @children.get(prefix[0]) else return []
  answer = child.best_under(prefix[1..])
  proof childs_answer_is_best(self, prefix, answer)
  answer
}
