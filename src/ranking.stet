// The order of suggestions, and a list that keeps only the best few.

pub type Score = Int where it >= 0
pub type Limit = Int where it >= 1

// `key` is the name in its normalized form.
pub data Label { id: Text, name: Text, key: Text }

// The label is shared, since one entry is listed at many branches of the tree.
pub data Suggestion { score: Score, label: Frozen<Label> }

// The name and the id only settle ties between entries whose names normalize to the same key.
pub fn Suggestion.outranks(self, other: Suggestion) -> Bool {
  claim if @score != other.score { result == (@score > other.score) }
  claim if @score == other.score and @label.key != other.label.key {
    result == (@label.key < other.label.key)
  }

  claim if @score == other.score and @label.key == other.label.key {
    result == ((@label.name, @label.id) < (other.label.name, other.label.id))
  }

  if @score != other.score { return @score > other.score }
  if @label.key != other.label.key { return @label.key < other.label.key }
  if @label.name != other.label.name { return @label.name < other.label.name }
  @label.id < other.label.id
}

pub fn Suggestion.aged(self) -> Suggestion { Suggestion { ..self, score: @score / 2 } }

pub spec fn is_ranked(items: [Suggestion]) -> Bool {
  every j in 0..items.size {
    every i in 0..j { items[i].outranks(items[j]) }
  }
}

// The candidate has been treated fairly: it's shown, or every place is taken by a better one.
pub spec fn accounts_for(items: [Suggestion], limit: Int, candidate: Suggestion) -> Bool {
  items.has(candidate) or items.size == limit and every item in items { item.outranks(candidate) }
}

// The best of the suggestions that it has been offered, in order and without repeats.
pub type Shortlist { pub readonly limit: Limit, pub readonly items: List<Suggestion> }
  claim @items.size <= @limit
  claim is_ranked(@items)

pub fn Shortlist.new(limit: Limit) -> Shortlist { Shortlist { limit, items: [] } }

pub spec fn Shortlist.covers(self, candidate: Suggestion) -> Bool {
  accounts_for(@items, @limit, candidate)
}

pub fn Shortlist.offer(edit self, candidate: Suggestion) {
  claim @limit == old @limit
  claim @covers(candidate)
  claim every other: Suggestion {
    if (old self).covers(other) { @covers(other) }
  }

  claim every item in @items { item == candidate or (old @items).has(item) }

  var place = @items.size
  while place > 0 and candidate.outranks(@items[place - 1]) {
    invariant every i in place..@items.size { candidate.outranks(@items[i]) }

    place -= 1
  }

  if place == @limit or place > 0 and @items[place - 1] == candidate { return }
  @items.insert(place, candidate)
  @items.truncate(@limit)
}

// Whatever `other` had to leave out wouldn't have earned a place here either.
pub fn Shortlist.merge(edit self, other: Shortlist) {
  proved require other.limit == @limit
  claim @limit == old @limit
  claim every item: Suggestion {
    if (old self).covers(item) or other.covers(item) { @covers(item) }
  }

  claim every item in @items { other.items.has(item) or (old @items).has(item) }

  for candidate in other.items { @offer(candidate) }

  prove every item: Suggestion {
    if other.covers(item) { @covers(item) }
  } by {
    covering_is_transitive(self, other, item)
  }
}

proof fn covering_is_transitive(whole: Shortlist, some_of: Shortlist, item: Suggestion) {
  require whole.limit == some_of.limit, some_of.covers(item)
  require every listed in some_of.items { whole.covers(listed) }
  claim whole.covers(item)

  if not some_of.items.has(item) { keeps_pace(whole, some_of, whole.limit - 1) }
}

// At each place, a shortlist that covers another has an item that's at least as good.
proof fn keeps_pace(whole: Shortlist, some_of: Shortlist, place: Int) {
  require whole.limit == some_of.limit, 0 <= place < some_of.items.size
  require every listed in some_of.items { whole.covers(listed) }
  claim place < whole.items.size and not some_of.items[place].outranks(whole.items[place])
  decreases place

  if place > 0 { keeps_pace(whole, some_of, place - 1) }
}
