import ./ranking { Label, Score }

fn entry(name: Str, score: Score) -> Suggestion {
  Suggestion { score, label: Frozen.of(Label { id: name, name, key: name }) }
}

// Files each entry under its own name, in a tree that keeps the best two.
fn tree_of(entries: [(Str, Int)]) -> Node {
  var root = Node.new(2)
  for (name, score) in entries { root.insert(name, entry(name, score)) }
  root
}

fn Node.names_under(self, prefix: Str) -> Text {
  @best_under(prefix).map(item => item.label.name).join(" ")
}

test "each branch has its own best few" {
  root = tree_of([("car", 1), ("cart", 3), ("cat", 2), ("dog", 4)])
  expect root.names_under("") == "dog cart"
  expect root.names_under("ca") == "cart cat"
  expect root.names_under("car") == "cart car"
  expect root.names_under("carts") == "" and root.names_under("x") == ""
}

test "an item under two keys takes one place" {
  var root = tree_of([("car", 5), ("cat", 2)])
  root.insert("cab", entry("car", 5))
  expect root.names_under("ca") == "car cat" and root.names_under("cab") == "car"
}

test "a removal brings up the next best, even from another branch" {
  var root = tree_of([("car", 1), ("cart", 3), ("cat", 2), ("dog", 4)])
  root.remove("dog", entry("dog", 4))
  expect root.names_under("") == "cart cat"

  root.remove("cart", entry("cart", 3))
  expect root.names_under("") == "cat car" and root.names_under("car") == "car"
}

test "an item stays listed until its last key is removed" {
  var root = tree_of([("car", 5)])
  root.insert("cab", entry("car", 5))
  root.remove("car", entry("car", 5))
  expect root.names_under("ca") == "car" and root.names_under("car") == ""

  root.remove("cab", entry("car", 5))
  expect root.names_under("") == ""
  expect root.children.is_empty()  // Empty branches are pruned, so renames don't leak memory.
}

test "aging makes a tie that lets in an entry from below" {
  var root = tree_of([("cab", 2), ("car", 3), ("cat", 3)])
  expect root.names_under("c") == "car cat"

  root.age()
  expect root.best_under("c") == [entry("cab", 1), entry("car", 1)]
}
