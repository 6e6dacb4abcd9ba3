fn suggestion(score: Score, name: Str, id: Str = "id") -> Suggestion {
  Suggestion { score, label: Frozen.of(Label { id, name, key: name.lower_ascii() }) }
}

test "the order is by score, then normalized name, then name, then id" {
  ranked = [
    suggestion(101, "zebra"),
    suggestion(100, "apple"),
    suggestion(100, "Banana"),
    suggestion(100, "banana", id: "a"),
    suggestion(100, "banana", id: "b"),
    suggestion(100, "banana split"),
    suggestion(99, "aardvark"),
  ]

  for i, first in ranked {
    for j, second in ranked { expect first.outranks(second) == (i < j) }
  }
}

type Small = Int where 1 <= it <= 4

test "a shortlist is the start of the sorted offers, without repeats" (
  limit: Small,
  offers: List<(Small, Small)>,
) {
  var shortlist = Shortlist.new(limit)
  for (score, name) in offers { shortlist.offer(suggestion(score, "{name}")) }

  var sorted = offers.sorted_by(((score, name)) => (-score, name))
  sorted.dedup()
  expected = sorted.first_items(limit).map(((score, name)) => suggestion(score, "{name}"))
  expect shortlist.items == expected
}
