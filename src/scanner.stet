// The older Python module, legacy/autocomplete.py. scanner.py answers this port by calling it.
import glue
import ./history { Event }

// A line of the search box. Its score is any Int, so that a wrong one is shown and not refused.
pub data Row { id: Text, name: Text, score: Int }

// A handle to one Autocomplete object.
pub foreign type Scanner

pub port Legacy {
  // The tree uses this too, since a copy in Stet would drift from Python's Unicode tables.
  normalize(text: Str) readonly -> Text fails glue.LibraryError
  Scanner.new() -> Scanner fails glue.LibraryError
  Scanner.apply(edit self, event: Event) fails glue.LibraryError
  Scanner.suggest(self, typed: Str, limit: Int) readonly -> List<Row> fails glue.LibraryError
}

// The older module was asked to normalize the text, and this key was its answer.
pub spec fn normalized_to(text: Str, key: Str) -> Bool {
  any Legacy.normalize(asked) returned answer { asked == text and answer == key }
}

pub spec fn python_failed() -> Bool {
  (Legacy.normalize failed _)
    or (Scanner.new failed _)
    or (Scanner.apply failed _)
    or (Scanner.suggest failed _)
}
