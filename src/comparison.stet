// Gives the older module and the prefix tree the same events, and finds where they disagree.
import ./catalog { Catalog }
import ./history { Event }
import ./ranking { Limit }
import ./replacement
import ./roster { Roster }
import ./scanner { Row, Scanner }

// What's compared after each event. Every prefix is compared once the history ends, in any case.
pub type Scope =
  | changed  // The prefixes of the entry that changed, or all of them after aging.
  | everything
  | end  // Nothing.

// What each side suggests for the same text.
pub data Answers { typed: Text, from_scan: List<Row>, from_tree: List<Row> }

pub fn Answers.differ(self) -> Bool { @from_scan != @from_tree }

pub type Comparison {
  limit: Limit,
  scope: Scope,
  catalog: Catalog,
  scanner: Scanner,
  roster: Roster = Roster.new(),
  // Every name and alias so far. Those that are gone stay here, as a stale entry would be under
  // one.
  keys: Set<Text> = Set(),
  pub readonly events: Int = 0,
  pub readonly lookups: Int = 0,
  pub readonly differences: Int = 0,
}

pub fn Comparison.new(limit: Limit, scope: Scope) -> Comparison {
  Comparison { limit, scope, catalog: Catalog.new(limit), scanner: Scanner.new() }
}

pub fn Comparison.look_up(edit self, typed: Str) -> Answers {
  claim if succeeds { @differences == old @differences + Int(result.differ()) }

  from_tree = replacement.suggest(@catalog, typed).map(item => {
    Row { id: item.label.id, name: item.label.name, score: item.score }
  })

  answers = Answers { typed, from_scan: @scanner.suggest(typed, @limit), from_tree }
  @lookups += 1
  if answers.differ() { @differences += 1 }
  answers
}

// Returns the answers that differ after the event.
pub fn Comparison.apply(edit self, event: Event) -> List<Answers> {
  keys_before = @keys_of(event)
  replacement.apply(edit @catalog, event)  // This goes first, since it refuses a wrong id.
  @scanner.apply(event)
  @roster.apply(event)
  @events += 1

  keys_after = @keys_of(event)
  @keys.extend(keys_after)
  match @scope {
    :changed if event is :change(_, _) => @compare_prefixes(keys_before + keys_after)
    :changed | :everything => @compare_all()
    :end => []
  }
}

// Returns the answers that differ, over every prefix of every name and alias so far.
pub fn Comparison.compare_all(edit self) -> List<Answers> { @compare_prefixes(@keys.keys()) }

// The history's keys show a name that a side has lost, and the catalog's one that it has made up.
fn Comparison.keys_of(self, event: Event) -> List<Text> {
  :change(id, _) = event else return []
  var keys = @roster.keys_of(id)
  if @catalog.entries.get(id) is some(entry) { keys.append(entry.keys()) }
  keys
}

fn Comparison.compare_prefixes(edit self, keys: [Text]) -> List<Answers> {
  var differing = List<Answers>()
  for prefix in prefixes(keys) {
    answers = @look_up(prefix)
    if answers.differ() { differing.push(answers) }
  }

  differing
}

// Returns each prefix once, in order. One that ends in a space is the same as the one before it
// once it's normalized, so it's left out.
fn prefixes(keys: [Text]) -> List<Str> {
  var found: List<Str> = [""]
  for key in keys {
    var end = 0
    for char in key.chars {
      end += char.utf8_size()
      if char != ' ' { found.push(key[..end]) }
    }
  }

  found.sort()
  found.dedup()
  found
}
