// The older Python module, legacy/autocomplete.py, or the user's copy of it. scanner.py answers
// this port by calling it.
import glue
import ./history { Event }

// A line of the search box. Its score is any Int, so that a wrong one is shown and not refused.
pub data Row { id: Text, name: Text, score: Int }

// A handle to the module and one of its Autocomplete objects.
pub foreign type Scanner

pub port Legacy {
  // Loads the module with this source, or else the built-in one.
  Scanner.new(source: Text?) -> Scanner fails glue.LibraryError

  // The tree uses this too, since a copy in Stet would drift from Python's Unicode tables.
  Scanner.normalize(self, text: Str) readonly -> Text fails glue.LibraryError
  Scanner.apply(edit self, event: Event) fails glue.LibraryError
  Scanner.suggest(self, typed: Str, limit: Int) readonly -> List<Row> fails glue.LibraryError
}

// The older module was asked to normalize the text, and this key was its answer.
pub spec fn normalized_to(text: Str, key: Str) -> Bool {
  any Scanner.normalize(_, asked) returned answer { asked == text and answer == key }
}

pub spec fn python_failed() -> Bool {
  (Scanner.normalize failed _)
    or (Scanner.new failed _)
    or (Scanner.apply failed _)
    or (Scanner.suggest failed _)
}
