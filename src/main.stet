// suggest-check [--top N] [--compare SCOPE] [HISTORY]
//
// Plays a history to the older Python autocomplete and to the prefix tree that replaces it, and
// prints each prefix whose suggestions differ.
import cli
import glue
import io
import system
import ./comparison { Answers, Comparison, Interrupted, Scope }
import ./history
import ./ranking { Limit }
import ./report

// Checks that the prefix tree suggests just what the older Python module does. The history is read
// from standard input if no file is named, and each of its lines is one of these:
//
//   add ID NAME, rename ID NAME, alias ID NAME, unalias ID NAME,
//   pick ID, hide ID, show ID, delete ID, age, type TEXT
data Options {
  history: cli.File?,
  top: Limit = 5,             // how many suggestions the search box shows
  compare: Scope = :changed,  // which prefixes to compare after each event
}

Options is cli.Cli {
  history as "HISTORY", top as "-n --top N", compare as "--compare"
}

fn print(text: Str) { Console.print(text.trim_suffix("\n")) }

fn show(place: Str, shown: [Answers]) {
  for answers in shown { print(report.answers(place, answers)) }
}

fn play(edit comparison: Comparison, line: history.Line, place: Str) {
  shown: List<Answers> = match line {
    :event(event) => comparison.apply(event)
    :typed(text) => [comparison.look_up(text)]
    :blank => []
  }

  show(place, shown)
}

fn report_exception(place: Str, error: glue.LibraryError) -> u8 {
  io.report(3, "suggest-check: {system.unquoted_line(place)}: the old module failed: {error}")
}

spec fn follows_options(comparison: Comparison) -> Bool {
  any cli.read<Options>(_, _, _, _, _) returned options {
    comparison.limit == options.top and comparison.scope == options.compare
  }
}

fn main() -> u8 {
  claim before Comparison.look_up(used, _) { follows_options(used) }
  claim before Comparison.apply(used, _) { follows_options(used) }

  options = cli.read<Options>("suggest-check") catch e { return cli.report(e) }
  var comparison = Comparison.new(options.top, options.compare), line_number = 0, place = ""
  {
    io.reader_or_stdin(options.history?.path()).each_line(line => {
      line_number += 1
      place = "line {line_number}"
      play(edit comparison, history.parse_line(line), place)
    })

    place = "end"
    show(place, comparison.compare_all())
  } catch e {
    at = system.unquoted_line(place)
    return match e {
      io.Error(reason) => io.report(2, "suggest-check: {reason}")
      history.Problem(problem) => io.report(2, "suggest-check: {at}: {problem.message}")
      glue.LibraryError(error) => report_exception(place, error)
      Interrupted(stop) => {
        show(place, stop.differing)
        report_exception(place, stop.error)
      }
    }
  }

  print(report.summary(comparison.events, comparison.lookups, comparison.differences))
  if comparison.differences == 0 { 0 } else { 1 }
}
