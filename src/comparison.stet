// Gives the old module and the prefix tree the same events, and finds where they disagree.
import glue
import ./catalog { Catalog }
import ./history { Event }
import ./old_module { OldModule, Row, module_failed, normalized_to }
import ./ranking { Limit }
import ./replacement { given_name }
import ./roster { Roster }

// What's compared after each event. It has no effect on `finish`.
pub type Scope =
  | changed  // The prefixes of the entry that changed, or all of them after aging.
  | everything
  | end  // Nothing.

// How a run reports the differences that it finds.
pub type Mode =
  | full
  | brief   // Without a table for each longer prefix.
  | shrink  // Only the first, cut down to its cause. So a list of lookups ends at a difference.

// What each side suggests for the same text.
pub data Answers { typed: Text, from_module: List<Row>, from_tree: List<Row> }

pub fn Answers.differ(self) -> Bool {
  claim result == not identical(@from_module, @from_tree)  // The other claims rely on this meaning.

  @from_module != @from_tree
}

// The old module failed partway through some texts, after these had been found to differ.
pub data Interrupted { error: glue.LibraryError, differing: List<Answers> }

pub type Comparison {
  pub readonly limit: Limit,
  pub readonly scope: Scope,
  pub readonly mode: Mode,
  catalog: Catalog,
  module: OldModule,
  roster: Roster = Roster.new(),
  // Every name and alias so far, as written and then normalized. Those that are gone stay here, as
  // a stale entry would be under one.
  names: Set<Text> = Set(),
  keys: Set<Text> = Set(),
  pub readonly events: Int = 0,
  pub readonly lookups: Int = 0,
  pub readonly differences: Int = 0,
}
  claim @catalog.limit() == @limit

// Only the counts of lookups and differences may have changed.
spec fn Comparison.has_state_of(self, other: Comparison) -> Bool {
  identical(self, Comparison { ..other, lookups: @lookups, differences: @differences })
}

spec fn Comparison.is_stopped_by(self, differing: [Answers]) -> Bool {
  @mode == :shrink and differing.size > 0
}

// The key's first `end` bytes are whole characters, and the last of them isn't a space.
spec fn ends_prefix(key: Str, end: Int) -> Bool {
  end == 0 or 0 < end <= key.size and key.is_boundary(end) and key[end - 1] != ' '
}

// Every prefix of the key has been looked up.
spec fn is_compared(key: Str) -> Bool {
  every end in 0..=key.size {
    not ends_prefix(key, end)
      or any Comparison.look_up(_, typed) returned _ { typed.bytes == key.bytes[..end] }
  }
}

spec fn is_looked_up(text: [u8]) -> Bool {
  any Comparison.look_up(_, typed) returned _ { typed.bytes == text }
}

spec fn later_words_are_looked_up(key: Str) -> Bool {
  every word in key.text_parts(" ")[1..] { is_looked_up(word) }
}

// The list has every lookup that differed and no other, each text once, and all were counted.
spec fn Comparison.has_found(self, differing: [Answers], since: Comparison) -> Bool {
  are_all_listed = every Comparison.look_up(_, _) returned answers {
    not answers.differ() or differing.has(answers)
  }

  are_all_real = every listed in differing {
    listed.differ() and any Comparison.look_up(_, _) returned answers { answers == listed }
  }

  are_all_listed
    and are_all_real
    and has_no_text_twice(differing)
    and @differences == since.differences + differing.size
}

pub spec fn has_no_text_twice(found: [Answers]) -> Bool {
  found.all_distinct(answers => answers.typed)
}

pub fn Comparison.new(
  limit: Limit,
  scope: Scope,
  source: Text? = none,
  mode: Mode = :full,
) -> Comparison {
  claim if succeeds {
    result.limit == limit and result.scope == scope and result.mode == mode
  }

  claim before OldModule.new(loaded) { loaded == source }
  claim if succeeds {
    result.catalog.entries.is_empty() and result.differences == 0
  }

  claim fails == module_failed()

  Comparison { limit, scope, mode, catalog: Catalog.new(limit), module: OldModule.new(source) }
}

pub fn Comparison.look_up(edit self, typed: Str) -> Answers {
  claim @differences == old @differences + Int(succeeds and result.differ())
  claim if succeeds {
    result.typed == typed
      and replacement.is_answer(@catalog.entries, typed, @limit, result.from_tree)
  }

  // The other list is the module's own answer to the same question.
  claim if succeeds {
    any OldModule.suggest(_, text, limit) returned rows {
      text == typed and limit == @limit and rows == result.from_module
    }
  }

  claim @has_state_of(old self)
  claim fails == module_failed()

  from_tree = replacement.suggest(@catalog, typed, @module)
  answers = Answers { typed, from_module: @module.suggest(typed, @limit), from_tree }
  @lookups += 1
  if answers.differ() { @differences += 1 }
  answers
}

// Returns the answers that differ after the event.
pub fn Comparison.apply(edit self, event: Event) -> List<Answers> {
  // Both sides and the roster get this event, once, and nothing else changes them.
  claim before replacement.apply(entries, given, _) {
    given == event and identical(entries, old @catalog)
  }

  claim before Roster.apply(names, given, _) { given == event and identical(names, old @roster) }
  claim before OldModule.apply(_, given) {
    given == event and replacement.apply returned _ and not OldModule.apply called
  }

  claim if succeeds {
    OldModule.apply returned _
      and (any replacement.apply(entries, _, _) returned _ { identical(entries, @catalog) })
      and any Roster.apply(names, _, _) returned _ { identical(names, @roster) }
  }

  claim before Comparison.look_up(_, _) { OldModule.apply returned _ }
  claim module_failed() == (fails glue.LibraryError or fails Interrupted)
  claim fails == (module_failed() or replacement.apply failed _)

  // An event that's refused changes nothing, on either side.
  claim if replacement.apply failed _ { identical(self, old self) and OldModule.apply never called }

  // A name that's given is kept for good, whatever either side did with it.
  claim every name in old @names { @names.has(name) }
  claim every key in old @keys { @keys.has(key) }
  claim if succeeds and given_name(event) is some(name) {
    @names.has(name) and any key in @keys { normalized_to(name, key) }
  }

  // All that the scope promises is compared.
  claim if succeeds and not @is_stopped_by(result) {
    match @scope {
      :changed if event is :change(id, _) => every key: Text {
        if (old @roster).has_key(id, key) or @roster.has_key(id, key) { is_compared(key) }
      }
      :changed | :everything => is_compared("") and every key in @keys { is_compared(key) }
      :end => true
    }
  }

  claim if succeeds { @has_found(result, since: old self) }
  claim if fails Interrupted(stop) { @has_found(stop.differing, since: old self) }
  claim succeeds or fails Interrupted or Comparison.look_up never called

  keys_before = @keys_of(event)
  replacement.apply(edit @catalog, event, @module)  // This goes first, since it may refuse.
  @module.apply(event)
  @roster.apply(event, @module)
  @events += 1

  keys_after = @keys_of(event)
  prove if given_name(event) is some(name) {
    any key in keys_after { normalized_to(name, key) }
  }

  @keys.extend(keys_after)
  if event is :change(_, :add(name) | :rename(name) | :alias(name)) { @names.add(name) }
  match @scope {
    :changed if event is :change(_, _) => @compare(prefixes(keys_before + keys_after))
    :changed | :everything => @compare(prefixes(@keys.keys()))
    :end => []
  }
}

// The last comparison, for when the history has ended. Returns the answers that differ.
pub fn Comparison.finish(edit self) -> List<Answers> {
  claim @has_state_of(old self)
  claim fails == module_failed()
  claim if succeeds and not @is_stopped_by(result) {
    is_compared("")
      and (every name in @names { is_looked_up(name) })
      and every key in @keys { is_compared(key) and later_words_are_looked_up(key) }
  }

  // No text is looked up twice.
  claim before Comparison.look_up(_, typed) { not is_looked_up(typed) }

  claim if succeeds { @has_found(result, since: old self) }
  claim if fails Interrupted(stop) { @has_found(stop.differing, since: old self) }

  @compare(final_texts(@names.keys(), @keys.keys()))
}

// The history's keys show a name that a side has lost, and the catalog's one that it has made up.
fn Comparison.keys_of(self, event: Event) -> List<Text> {
  claim if event is :change(id, _) {
    every key: Text {
      if @roster.has_key(id, key) { result.has(key) }
    }
  }

  :change(id, _) = event else return []
  var keys = @roster.keys_of(id)
  if @catalog.entries.get(id) is some(entry) { keys.append(entry.keys()) }
  keys
}

fn Comparison.compare(edit self, texts: [Str]) -> List<Answers> {
  proved require texts.all_distinct(text => text)
  claim @has_state_of(old self)
  claim fails == module_failed()
  claim if succeeds and not @is_stopped_by(result) {
    every text in texts { is_looked_up(text) }
  }

  claim before Comparison.look_up(_, typed) { not is_looked_up(typed) }

  claim if succeeds { @has_found(result, since: old self) }
  claim if fails Interrupted(stop) { @has_found(stop.differing, since: old self) }

  var differing = List<Answers>()
  for at, text in texts {
    invariant has_no_text_twice(differing)
    invariant every earlier in differing {
      every later in at..texts.size { earlier.typed != texts[later] }
    }

    answers = @look_up(text) catch error { fail Interrupted { error, differing } }
    if answers.differ() {
      differing.push(answers)
      if @mode == :shrink { break }
    }
  }

  differing
}

// Returns the names, and the keys' prefixes and later words, each once and in order.
fn final_texts(names: [Text], keys: [Text]) -> List<Str> {
  claim result.all_distinct(text => text)
  claim has_prefixes(result, "") and every key in keys { has_prefixes(result, key) }
  claim every name in names { result.has(name) }
  claim every key in keys { has_later_words(result, key) }

  var found = prefixes(keys)
  for name in names { found.push(name) }
  for key in keys { found.extend(key.split_text(" ")[1..]) }

  found.sort()
  found.dedup()
  found
}

spec fn has_later_words(texts: [Str], key: Str) -> Bool {
  every word in key.text_parts(" ")[1..] {
    any text in texts { text.bytes == word }
  }
}

// Returns each prefix once, in order. One that ends in a space is the same as the one before it
// once it's normalized, so it's left out.
fn prefixes(keys: [Text]) -> List<Str> {
  claim result.all_distinct(text => text)
  claim has_prefixes(result, "") and every key in keys { has_prefixes(result, key) }

  var found: List<Str> = [""]
  for key in keys {
    for last, byte in key.bytes {
      if key.is_boundary(last + 1) and byte != ' ' { found.push(key[..last + 1]) }
    }
  }

  found.sort()
  found.dedup()
  found
}

spec fn has_prefixes(texts: [Str], key: Str) -> Bool {
  every end in 0..=key.size {
    not ends_prefix(key, end) or any text in texts { text.bytes == key.bytes[..end] }
  }
}
