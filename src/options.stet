// The command line. The comments on Options and its fields are the text of `--help`.
import cli
import ./comparison { Mode, Scope }
import ./ranking { Limit }

// Checks that the prefix tree suggests just what the older Python module does. The history is read
// from standard input if no file is named, and each of its lines is one of these:
//
//   add ID NAME, rename ID NAME, alias ID NAME, unalias ID NAME,
//   pick ID, hide ID, show ID, delete ID, age, type TEXT
pub data Options {
  history: cli.File?,
  top: Limit = 5,  // how many suggestions the search box shows
  compare: Scope = :changed,  // which prefixes to compare after each event
  module: cli.File?,  // a Python file to check in place of the built-in module
  shrink: Bool,  // stop at the first difference, and print a short history that shows it
  brief: Bool,  // don't print a table again for each longer prefix
}

pub Options is cli.Cli {
  history as "HISTORY", top as "-n --top N", compare as "--compare", module as "--module FILE"
}

// With `--shrink`, `--brief` changes nothing.
pub fn Options.mode(self) -> Mode {
  claim (result == :shrink) == @shrink
  claim (result == :brief) == (@brief and not @shrink)

  if @shrink { :shrink } else if @brief { :brief } else { :full }
}
