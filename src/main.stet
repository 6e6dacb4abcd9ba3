// suggest-check [--top N] [--compare SCOPE] [--module FILE] [--shrink] [HISTORY]
//
// Plays a history to the older Python autocomplete and to the prefix tree that replaces it, and
// prints each text whose suggestions differ.
import cli
import glue
import io
import system
import ./comparison { Answers, Comparison, Interrupted, Scope }
import ./history
import ./ranking { Limit }
import ./replacement
import ./report
import ./scanner { python_failed }
import ./shrink
import ./trial { Setup, Step }

// Checks that the prefix tree suggests just what the older Python module does. The history is read
// from standard input if no file is named, and each of its lines is one of these:
//
//   add ID NAME, rename ID NAME, alias ID NAME, unalias ID NAME,
//   pick ID, hide ID, show ID, delete ID, age, type TEXT
data Options {
  history: cli.File?,
  top: Limit = 5,  // how many suggestions the search box shows
  compare: Scope = :changed,  // which prefixes to compare after each event
  module: cli.File?,  // a Python file to check in place of the built-in module
  shrink: Bool,  // stop at the first difference, and print a short history that shows it
}

Options is cli.Cli {
  history as "HISTORY", top as "-n --top N", compare as "--compare", module as "--module FILE"
}

// The difference that `--shrink` stops at, and the lines that were played before that lookup.
data Stop { answers: Answers, played: List<Step> }

// The file is read here, and Python only gets its text, so the sandbox needs no access to it.
fn read_module(file: cli.File?) -> Text? { io.read_text((try file).path()) }

fn print(text: Str) {
  claim Console.print(text.trim_suffix("\n")) called

  Console.print(text.trim_suffix("\n"))
}

fn show(place: Str, shown: [Answers]) {
  claim every answers in shown { is_printed(answers) }

  for answers in shown { print(report.answers(place, answers)) }
}

// With `--shrink`, this prints nothing, and returns the difference to stop at, if there is one.
fn show_or_stop(comparison: Comparison, place: Str, found: [Answers]) -> Answers? {
  if comparison.stops_early { return found.first_where(answers => answers.differ()) }
  show(place, found)
  none
}

fn play(edit comparison: Comparison, line: history.Line, place: Str) -> Answers? {
  claim python_failed() == (fails glue.LibraryError or fails Interrupted)
  claim fails == (python_failed() or history_failed())
  claim if succeeds and line is :event(given) { Comparison.apply(event: given) returned _ }
  claim if succeeds and line is :typed(text) { is_answered(text) }
  claim if fails Interrupted(stop) {
    differences_are_printed(except: stop.differing)
  } else {
    differences_are_printed(except: [])
  }

  claim if succeeds {
    comparison.differences >= old comparison.differences
      and has_difference() == (comparison.differences > old comparison.differences)
  }

  found: List<Answers> = match line {
    :event(event) => comparison.apply(event)
    :typed(text) => [comparison.look_up(text)]
    :blank => []
  }

  show_or_stop(comparison, place, found)
}

// `place` is left saying how far it got, for the message if it fails.
fn play_history(edit comparison: Comparison, file: cli.File?, edit place: Text) -> Stop? {
  proved require comparison.differences == 0
  claim if succeeds { has_difference() == (comparison.differences != 0) }
  claim if fails Interrupted(stop) {
    differences_are_printed(except: stop.differing)
  } else {
    differences_are_printed(except: [])
  }

  claim if succeeds { is_played_out() }
  claim python_failed() == (fails glue.LibraryError or fails Interrupted)
  claim fails == (python_failed() or history_failed())

  var reader = io.reader_or_stdin(file?.path()), line_number = 0, played = List<Step>()
  while reader.read_line() is some(line) {
    invariant comparison.differences >= 0 and has_difference() == (comparison.differences > 0)
    invariant differences_are_printed(except: [])
    invariant lines_are_parsed() and events_are_applied() and typing_is_answered()
    invariant not python_failed() and not history_failed()

    line_number += 1
    place = "line {line_number}"
    parsed = history.parse_line(line)
    difference = play(edit comparison, parsed, place)

    // A `type` line that differs is that lookup, and doesn't come before it.
    is_step = parsed is :event(_) or parsed is :typed(_) and difference is none
    if comparison.stops_early and is_step {
      played.push(Step { line_number, written: line.trim().utf8_lossy(), line: parsed })
    }

    if difference is some(answers) { return Stop { answers, played } }
  }

  place = "end"
  differing = comparison.finish()
  Stop { answers: try show_or_stop(comparison, place, differing), played }
}

fn show_cause(stop: Stop, place: Str, source: Text?, limit: Limit) {
  match shrink.cut_down(Setup { source, limit, typed: stop.answers.typed }, stop.played) {
    some(example) => print(report.cut_down(place, example))
    none => {
      show(place, [stop.answers])
      Log.line("suggest-check: this difference can't be reproduced from the history's own lines")
    }
  }
}

fn report_exception(place: Str, error: glue.LibraryError) -> u8 {
  io.report(3, "suggest-check: {system.unquoted_line(place)}: the old module failed: {error}")
}

spec fn follows_options(comparison: Comparison) -> Bool {
  any cli.read<Options>(_, _, _, _, _) returned options {
    comparison.limit == options.top and comparison.scope == options.compare
  }
}

spec fn has_difference() -> Bool {
  any Comparison.look_up(_, _) returned answers { answers.differ() }
}

spec fn is_printed(answers: Answers) -> Bool {
  any report.answers(_, shown) returned text {
    shown == answers and any print(printed) returned _ { printed == text }
  }
}

// Each lookup that differed has been printed since, apart from the listed ones.
spec fn differences_are_printed(except: [Answers]) -> Bool {
  after Comparison.look_up(_, _) returned answers {
    not answers.differ() or except.has(answers) or is_printed(answers)
  }
}

spec fn lines_are_parsed() -> Bool {
  after io.Reader.read_line(_, _) returned some(line) { history.parse_line(line) returned _ }
}

spec fn events_are_applied() -> Bool {
  after history.parse_line(_) returned :event(parsed) { Comparison.apply(event: parsed) returned _ }
}

spec fn is_answered(text: Str) -> Bool {
  any Comparison.look_up(_, typed) returned answers { typed == text and is_printed(answers) }
}

spec fn typing_is_answered() -> Bool {
  after history.parse_line(_) returned :typed(text) { is_answered(text) }
}

spec fn is_played_out() -> Bool {
  (io.Reader.read_line returned none)
    and lines_are_parsed()
    and events_are_applied()
    and typing_is_answered()
    and (Comparison.finish returned _)
    and after Comparison.apply(_, _) returned _ { Comparison.finish returned _ }
}

// The history couldn't be read, or one of its lines or events wasn't accepted.
spec fn history_failed() -> Bool {
  (io.reader_or_stdin failed _)
    or (io.Reader.read_line failed _)
    or (history.parse_line failed _)
    or (replacement.apply failed _)
}

spec fn promised_exit_code() -> Int {
  input_failed = (io.read_text failed _) or history_failed()
  if python_failed() { 3 } else if input_failed { 2 } else if has_difference() { 1 } else { 0 }
}

fn main() -> u8 {
  // One comparison, set up as the options say, gets the whole history.
  claim Comparison.new.calls.size <= 1
  claim before Comparison.look_up(used, _) { follows_options(used) }
  claim before Comparison.apply(used, _) { follows_options(used) }

  // No line or event is made up, or played twice. Both sides would agree on such a history.
  claim before history.parse_line(given) {
    (last io.Reader.read_line returned some(line) and line == given)
      and after history.parse_line(_) returned _ { io.Reader.read_line returned _ }
  }

  claim before Comparison.apply(_, given) {
    (last history.parse_line returned :event(parsed) and parsed == given)
      and after Comparison.apply(_, _) returned _ { history.parse_line returned _ }
  }

  // Each lookup that differs is printed, however the run ends, and then the run doesn't pass.
  claim differences_are_printed(except: [])
  claim if result == 0 { not has_difference() }
  claim if result == 1 { has_difference() }

  // There's only a verdict if the whole history was played, and then everything was compared.
  // Reading the options "fails" for --help, which exits with 0 too.
  claim if result <= 1 { cli.read failed _ or is_played_out() }
  claim cli.read failed _ or result == promised_exit_code()

  options = cli.read<Options>("suggest-check") catch e { return cli.report(e) }
  source = read_module(options.module) catch e { return io.report(2, "suggest-check: {e}") }
  var comparison = Comparison.new(
    options.top, options.compare, source, options.shrink,
  ) catch error {
    return report_exception("start", error)
  }

  var place = ""
  stopped = play_history(edit comparison, options.history, edit place) catch e {
    at = system.unquoted_line(place)
    return match e {
      io.Error(reason) => io.report(2, "suggest-check: {reason}")
      history.Problem(problem) => io.report(2, "suggest-check: {at}: {problem.message}")
      glue.LibraryError(error) => report_exception(place, error)
      Interrupted(stop) => {
        show(place, stop.differing)
        report_exception(place, stop.error)
      }
    }
  }

  if stopped is some(stop) {
    show_cause(stop, place, source, options.top)
    return 1
  }

  print(report.summary(comparison.events, comparison.lookups, comparison.differences))
  if comparison.differences == 0 { 0 } else { 1 }
}
