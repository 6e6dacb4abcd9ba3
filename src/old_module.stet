// The four calls of the old module, which is legacy/autocomplete.py or the user's copy of it. They
// only work inside `relay.with_process`, and each fails if the module does.
import ./history { Event }
import ./relay { ask_relay }

// A line of the search box. Its score is any Int, so that a wrong one is shown and not refused.
pub data Row { id: Text, name: Text, score: Int }

// Stands for the loaded module, and one of its Autocomplete objects.
pub unique type OldModule {}

// Loads the module with this source, or else the built-in one.
pub fn OldModule.new(source: Text?) -> OldModule {
  _ = ask_relay(:load(source))
  OldModule {}
}

// The tree uses this too, since a copy in Stet would drift from Python's Unicode tables.
pub fn OldModule.normalize(self, text: Str) -> Text {
  :key(key) = ask_relay(:normalize(text)) else panic("scanner.py replies with a key")
  key
}

pub fn OldModule.apply(edit self, event: Event) { _ = ask_relay(:apply(event)) }

pub fn OldModule.suggest(self, typed: Str, limit: Int) -> List<Row> {
  :rows(rows) = ask_relay(:suggest(typed, limit)) else panic("scanner.py replies with rows")
  rows
}

// The old module was asked to normalize the text, and this key was its answer.
pub spec fn normalized_to(text: Str, key: Str) -> Bool {
  any OldModule.normalize(_, asked) returned answer { asked == text and answer == key }
}

pub spec fn module_failed() -> Bool {
  (OldModule.normalize failed _)
    or (OldModule.new failed _)
    or (OldModule.apply failed _)
    or (OldModule.suggest failed _)
}
