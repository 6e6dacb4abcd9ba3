import ./faults
import ./history { Change, Problem }
import ./model { Model }
import ./relay
import ./scanner

expect prefixes([]) == [""]
expect prefixes(["ab", "a c", "", "ab"]) == ["", "a", "a c", "ab"]
expect prefixes(["会議"]) == ["", "会", "会議"]

// Both sides have "Ab" and "Cd". To make them disagree, a test then tells only the module
// something.
fn two_entries(scope: Scope, source: Text? = none) -> Comparison {
  var comparison = Comparison.new(2, scope, source)
  expect comparison.apply(:change("1", :add("Ab"))).is_empty()
  expect comparison.apply(:change("2", :add("Cd"))).is_empty()
  comparison
}

fn typed(differing: [Answers]) -> List<Text> { differing.map(answers => answers.typed) }

test "a different score is a difference, even in the same order" {
  relay.with_process(() => {
    var comparison = two_entries(:changed)
    comparison.module.apply(:change("1", :pick))
    differing = comparison.finish()
    expect typed(differing) == ["", "Ab", "a", "ab"] and comparison.differences == 4
    expect differing[2].from_module == [Row { id: "1", name: "Ab", score: 100 }]
    expect differing[2].from_tree == [Row { id: "1", name: "Ab", score: 0 }]
  })
}

test "the scope says how soon a difference in another entry is seen" {
  scope = each(Scope.all)
  relay.with_process(() => {
    var comparison = two_entries(scope)
    comparison.module.apply(:change("1", :pick))
    expected: List<Text> = match scope {
      :changed => [""]
      :everything => ["", "a", "ab"]
      :end => []
    }

    expect typed(comparison.apply(:change("2", :pick))) == expected
    expect typed(comparison.apply(:age)).size == if scope == :end { 0 } else { 3 }
    expect typed(comparison.finish()) == ["", "Ab", "a", "ab"]
  })
}

test "what's left under a former name is found" {
  relay.with_process(() => {
    var comparison = two_entries(:changed)
    comparison.module.apply(:change("1", :alias("Ab")))
    expect typed(comparison.apply(:change("1", :rename("Xy")))) == ["a", "ab"]
    expect typed(comparison.finish()) == ["Ab", "a", "ab"]
  })
}

// The tree is the first to normalize an event's name, and is told that it's "ab" again.
fn loses_xy() -> Text { faults.misnormalizes_once("Xy", "ab") }

test "a name that the tree loses is still compared" {
  scope = each(Scope.all)
  (id, change) = each(("1", Change.alias("Xy")), ("1", :rename("Xy")), ("3", :add("Xy")))
  relay.with_process(() => {
    var comparison = two_entries(scope, loses_xy())
    expect typed(comparison.apply(:change(id, change))).has("xy") == (scope != :end)
    expect typed(comparison.finish()).last_items(2) == ["x", "xy"]
  })
}

test "an alias that's lost while its entry is hidden is found as soon as that's shown" {
  relay.with_process(() => {
    var comparison = two_entries(:changed, loses_xy())
    expect comparison.apply(:change("1", :hide)).is_empty()
    expect comparison.apply(:change("1", :alias("Xy"))).is_empty()
    expect typed(comparison.apply(:change("1", :show))) == ["x", "xy"]
  })
}

test "an event that's refused reaches neither side" {
  relay.with_process(() => {
    var comparison = two_entries(:everything)
    expect comparison.apply(:change("1", :add("Other"))) fails Problem.id_in_use
    expect comparison.finish().is_empty() and comparison.events == 2
  })
}

test "a name is accepted up to 500 normalized code points, and one more reaches neither side" {
  // Each piece comes with the number of code points that it's normalized to.
  (piece, size) = each(("a", 1), ("É", 1), ("e\u{301}'", 1), ("𠀀", 1), ("ß", 2), ("a -- bc", 4))
  extra = each("", "x")
  name = piece.repeat(500 / size) + extra
  (id, change) = each(("3", Change.add(name)), ("1", :rename(name)), ("1", :alias(name)))
  relay.with_process(() => {
    var comparison = two_entries(:end)
    if extra.is_empty() {
      expect comparison.apply(:change(id, change)) == []
    } else {
      expect comparison.apply(:change(id, change)) fails Problem.name_too_long
    }

    answers = comparison.look_up(name)
    expect not answers.differ() and answers.from_module.size == Int(extra.is_empty())
  })
}

// These names share prefixes, and some are the same once they're normalized, or are empty then.
const names: List<Text> = model.spellings.map(((written, _)) => written)

type NameIndex = Int where 0 <= it < 12
type Id = Int where 1 <= it <= 5

type Action =
  | age
  | pick(Id)
  | rename(Id, NameIndex)
  | alias(Id, NameIndex)
  | unalias(Id, NameIndex)
  | hide(Id)
  | show(Id)
  | replace(Id, NameIndex)
  | add(Id, NameIndex)
  | delete(Id)

type Small = Int where 1 <= it <= 3

fn Action.events(self) -> List<Event> {
  match self {
    :age => [:age]
    :pick(id) => [:change("{id}", :pick)]
    :rename(id, name) => [:change("{id}", :rename(names[name]))]
    :alias(id, name) => [:change("{id}", :alias(names[name]))]
    :unalias(id, name) => [:change("{id}", :unalias(names[name]))]
    :hide(id) => [:change("{id}", :hide)]
    :show(id) => [:change("{id}", :show)]
    :replace(id, name) => [:change("{id}", :delete), :change("{id}", :add(names[name]))]
    :add(id, name) => [:change("{id}", :add(names[name]))]
    :delete(id) => [:change("{id}", :delete)]
  }
}

fn play(edit comparison: Comparison, edit plain: Model, event: Event) {
  match plain.apply(event) {
    none => expect comparison.apply(event) == []
    some(:id_in_use) => expect comparison.apply(event) fails Problem.id_in_use
    some(_) => expect comparison.apply(event) fails Problem.unknown_id
  }

  for (text, _) in model.spellings + model.other_spellings {
    rows = plain.suggest(text, comparison.limit)
    expect comparison.look_up(text) == Answers { typed: text, from_module: rows, from_tree: rows }
  }
}

test "after every event, the two sides agree on every prefix, and with a plain model" (
  limit: Small,
  first_names: [NameIndex; 5],
  actions: [Action; 32],
) {
  set_time_limit(120s)
  relay.with_process(() => {
    var comparison = Comparison.new(limit, :everything), plain = Model.new()
    for at, name in first_names {
      play(edit comparison, edit plain, :change("{at + 1}", :add(names[name])))
    }

    for action in actions {
      for event in action.events() { play(edit comparison, edit plain, event) }
    }
  })
}

test "the end has each prefix, written name and later word once, and nothing else" (
  scope: Scope,
  actions: [Action; 16],
) {
  relay.with_process(() => {
    var comparison = Comparison.new(2, scope), plain = Model.new()
    for action in [Action.add(1, 0), :add(2, 0)] + actions[..] {
      for event in action.events() { play(edit comparison, edit plain, event) }
    }

    earlier = comparison.lookups
    expect comparison.finish() == []
    asked = scanner.looked_up()[earlier..]
    expect asked == plain.final_texts() and comparison.lookups == earlier + asked.size
  })
}

// Generated histories seldom age one score often enough to round it.
test "both sides round a score down to nothing, hidden or not" {
  relay.with_process(() => {
    var comparison = Comparison.new(2, :everything), plain = Model.new()
    for (id, name) in [("1", "b"), ("2", "a")] {
      play(edit comparison, edit plain, :change(id, :add(name)))
    }

    play(edit comparison, edit plain, :change("1", :pick))
    while_aging = each(Change.hide, :show)
    for score in [50, 25, 12, 6, 3, 1, 0, 0] {
      for event in [Event.change("1", while_aging), :age, :change("1", :show)] {
        play(edit comparison, edit plain, event)
      }

      expect comparison.look_up("b").from_module == [Row { id: "1", name: "b", score }]
    }
  })
}

test "entries with the same name come in code point order of their ids, on both sides" {
  relay.with_process(() => {
    var comparison = Comparison.new(5, :everything)
    for id in ["é", "a", "9", "B", "10"] {
      expect comparison.apply(:change(id, :add("Plan"))) == []
    }

    expect comparison.look_up("p").from_module.map(row => row.id) == ["10", "9", "B", "a", "é"]
  })
}
