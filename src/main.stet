// suggest-check [--top N] [--compare SCOPE] [--module FILE] [--shrink] [--brief] [HISTORY]
//
// Plays a history to the older Python autocomplete and to the prefix tree that replaces it, and
// prints each text whose suggestions differ.
import cli
import glue
import io
import system
import ./brief
import ./comparison { Answers, Comparison, Interrupted, Scope, has_no_text_twice }
import ./history
import ./ranking { Limit }
import ./replacement
import ./report
import ./scanner { Legacy, Scanner, python_failed }
import ./shrink
import ./trial { Setup, Step }

// Checks that the prefix tree suggests just what the older Python module does. The history is read
// from standard input if no file is named, and each of its lines is one of these:
//
//   add ID NAME, rename ID NAME, alias ID NAME, unalias ID NAME,
//   pick ID, hide ID, show ID, delete ID, age, type TEXT
data Options {
  history: cli.File?,
  top: Limit = 5,  // how many suggestions the search box shows
  compare: Scope = :changed,  // which prefixes to compare after each event
  module: cli.File?,  // a Python file to check in place of the built-in module
  shrink: Bool,  // stop at the first difference, and print a short history that shows it
  brief: Bool,  // don't print a table again for each longer prefix
}

Options is cli.Cli {
  history as "HISTORY", top as "-n --top N", compare as "--compare", module as "--module FILE"
}

// The difference that `--shrink` stops at, and the lines that were played before that lookup.
data Stop { place: Text, answers: Answers, played: List<Step> }

type Ending = exit(code: u8) | stopped(Stop)

// The file is read here, and Python only gets its text, so the sandbox needs no access to it.
fn read_module(file: cli.File?) -> Text? { io.read_text((try file).path()) }

fn print(text: Str) {
  claim Console.print(text.trim_suffix("\n")) called

  Console.print(text.trim_suffix("\n"))
}

fn show(place: Str, shown: [Answers], is_brief: Bool) {
  proved require has_no_text_twice(shown)
  claim every answers in shown { is_shown(answers, is_brief) }
  claim if shown is [only] { is_printed(only) }  // So a `type` line is printed as usual.
  claim if is_brief { show_groups.calls.size == 1 }
  claim before show_groups(_, groups) {
    every answers in shown { brief.times_named(groups, answers.typed) == 1 }
  }

  if is_brief {
    show_groups(place, brief.group(shown))
  } else {
    for answers in shown { print(report.answers(place, answers)) }
  }
}

fn show_groups(place: Str, groups: [brief.Group]) {
  claim every group in groups { is_group_printed(group) }
  claim every group in groups { group.repeats.size > 0 or is_printed(group.first) }
  claim print.calls.size == groups.size

  for group in groups { print(report.group(place, group)) }
}

// With `--shrink`, this prints nothing, and returns the difference to stop at, if there is one.
fn show_or_stop(comparison: Comparison, place: Str, found: [Answers], is_brief: Bool) -> Answers? {
  proved require has_no_text_twice(found)

  if comparison.stops_early { return found.first_where(answers => answers.differ()) }
  show(place, found, is_brief)
  none
}

fn play(edit comparison: Comparison, line: history.Line, place: Str, is_brief: Bool) -> Answers? {
  claim python_failed() == (fails glue.LibraryError or fails Interrupted)
  claim fails == (python_failed() or history_failed())
  claim if succeeds and comparison.stops_early { (result is none) == not has_difference() }
  claim if succeeds and line is :event(given) { Comparison.apply(event: given) returned _ }
  claim if succeeds and line is :typed(text) { is_answered(text, comparison.stops_early) }
  claim comparison.stops_early == old comparison.stops_early
  claim if fails Interrupted(stop) { has_no_text_twice(stop.differing) }
  claim if fails Interrupted(stop) {
    differences_are_printed(is_brief, except: stop.differing)
  } else if succeeds and result is some(answers) {
    comparison.stops_early and is_difference(answers)
  } else {
    differences_are_printed(is_brief, except: [])
  }

  claim if succeeds {
    comparison.differences >= old comparison.differences
      and has_difference() == (comparison.differences > old comparison.differences)
  }

  found: List<Answers> = match line {
    :event(event) => comparison.apply(event)
    :typed(text) => [comparison.look_up(text)]
    :blank => []
  }

  show_or_stop(comparison, place, found, is_brief)
}

// `place` is left saying how far it got, for the message if it fails.
fn play_history(
  edit comparison: Comparison,
  file: cli.File?,
  edit place: Text,
  is_brief: Bool,
) -> Stop? {
  proved require comparison.differences == 0
  claim if succeeds { has_difference() == (comparison.differences != 0) }
  claim if fails Interrupted(stop) { has_no_text_twice(stop.differing) }
  claim if fails Interrupted(stop) {
    differences_are_printed(is_brief, except: stop.differing)
  } else if succeeds and result is some(first) {
    comparison.stops_early and is_difference(first.answers)
  } else {
    differences_are_printed(is_brief, except: [])
  }

  claim if succeeds and result is some(first) { are_own_lines(first.played) }
  claim if succeeds and comparison.stops_early { (result is none) == not has_difference() }
  claim if succeeds and result is none { is_played_out(comparison.stops_early) }
  claim comparison.stops_early == old comparison.stops_early
  claim python_failed() == (fails glue.LibraryError or fails Interrupted)
  claim fails == (python_failed() or history_failed())

  var reader = io.reader_or_stdin(file?.path()), line_number = 0, played = List<Step>()
  while reader.read_line() is some(line) {
    invariant comparison.differences >= 0 and has_difference() == (comparison.differences > 0)
    invariant differences_are_printed(is_brief, except: [])
    invariant lines_are_parsed()
      and events_are_applied()
      and typing_is_answered(comparison.stops_early)
    invariant are_own_lines(played) and every step in played { step.line_number <= line_number }
    invariant not (comparison.stops_early and has_difference())
    invariant not python_failed() and not history_failed()

    line_number += 1
    place = "line {line_number}"
    parsed = history.parse_line(line)
    difference = play(edit comparison, parsed, place, is_brief)

    // A `type` line that differs is that lookup, and doesn't come before it.
    is_step = parsed is :event(_) or parsed is :typed(_) and difference is none
    if comparison.stops_early and is_step {
      played.push(Step { line_number, written: line.trim().utf8_lossy(), line: parsed })
    }

    if difference is some(answers) { return Stop { place, answers, played } }
  }

  place = "end"
  differing = comparison.finish()
  Stop { place, answers: try show_or_stop(comparison, place, differing, is_brief), played }
}

fn show_cause(stop: Stop, source: Text?, limit: Limit) {
  claim before shrink.cut_down(setup, played) {
    setup == Setup { source, limit, typed: stop.answers.typed } and played == stop.played
  }

  // The difference is shown, whether or not it can be cut down.
  claim any shrink.cut_down(_, _) returned cut {
    if cut is some(example) { is_example_printed(example) } else { is_printed(stop.answers) }
  }

  match shrink.cut_down(Setup { source, limit, typed: stop.answers.typed }, stop.played) {
    some(example) => print(report.cut_down(stop.place, example))
    none => {
      show(stop.place, [stop.answers], is_brief: false)
      Log.line("suggest-check: this difference can't be reproduced from the history's own lines")
    }
  }
}

fn report_exception(place: Str, error: glue.LibraryError) -> u8 {
  io.report(3, "suggest-check: {system.unquoted_line(place)}: the old module failed: {error}")
}

spec fn follows(options: Options, comparison: Comparison) -> Bool {
  comparison.limit == options.top
    and comparison.scope == options.compare
    and comparison.stops_early == options.shrink
}

spec fn has_difference() -> Bool {
  any Comparison.look_up(_, _) returned answers { answers.differ() }
}

spec fn is_difference(answers: Answers) -> Bool {
  answers.differ() and any Comparison.look_up(_, _) returned found { found == answers }
}

spec fn is_printed(answers: Answers) -> Bool {
  any report.answers(_, shown) returned text {
    shown == answers and any print(printed) returned _ { printed == text }
  }
}

spec fn is_shown(answers: Answers, is_brief: Bool) -> Bool {
  if is_brief { is_printed_in_group(answers) } else { is_printed(answers) }
}

spec fn is_group_printed(group: brief.Group) -> Bool {
  any report.group(_, shown) returned text {
    shown == group and any print(printed) returned _ { printed == text }
  }
}

spec fn is_printed_in_group(answers: Answers) -> Bool {
  any report.group(_, group) returned text {
    group.shows(answers) and any print(printed) returned _ { printed == text }
  }
}

spec fn is_example_printed(example: shrink.Example) -> Bool {
  any report.cut_down(_, shown) returned text {
    shown == example and any print(printed) returned _ { printed == text }
  }
}

// The steps are lines that were read, and each is played as it was parsed then.
spec fn are_own_lines(steps: [Step]) -> Bool {
  trial.is_in_order(steps) and every step in steps {
    any history.parse_line(line) returned parsed {
      step.written.bytes == line.trim() and step.line == parsed
    }
  }
}

// Each lookup that differed has been printed since, apart from the listed ones.
spec fn differences_are_printed(is_brief: Bool, except: [Answers]) -> Bool {
  after Comparison.look_up(_, _) returned answers {
    not answers.differ() or except.has(answers) or is_shown(answers, is_brief)
  }
}

spec fn lines_are_parsed() -> Bool {
  after io.Reader.read_line(_, _) returned some(line) { history.parse_line(line) returned _ }
}

spec fn events_are_applied() -> Bool {
  after history.parse_line(_) returned :event(parsed) { Comparison.apply(event: parsed) returned _ }
}

spec fn is_answered(text: Str, is_quiet: Bool) -> Bool {
  any Comparison.look_up(_, typed) returned answers {
    typed == text and (is_quiet or is_printed(answers))
  }
}

spec fn typing_is_answered(is_quiet: Bool) -> Bool {
  after history.parse_line(_) returned :typed(text) { is_answered(text, is_quiet) }
}

spec fn is_played_out(is_quiet: Bool) -> Bool {
  (io.Reader.read_line returned none)
    and lines_are_parsed()
    and events_are_applied()
    and typing_is_answered(is_quiet)
    and (Comparison.finish returned _)
    and after Comparison.apply(_, _) returned _ { Comparison.finish returned _ }
}

// The history couldn't be read, or one of its lines or events wasn't accepted.
spec fn history_failed() -> Bool {
  (io.reader_or_stdin failed _)
    or (io.Reader.read_line failed _)
    or (history.parse_line failed _)
    or (replacement.apply failed _)
}

spec fn promised_exit_code() -> Int {
  if python_failed() { 3 } else if history_failed() { 2 } else if has_difference() { 1 } else { 0 }
}

fn check_history(options: Options, source: Text?) -> Ending {
  // One comparison, set up as the options say, gets the whole history.
  claim Comparison.new.calls.size <= 1
  claim before Scanner.new(loaded) { loaded == source }
  claim before Comparison.look_up(used, _) { follows(options, used) }
  claim before Comparison.apply(used, _) { follows(options, used) }

  // No line or event is made up, or played twice. Both sides would agree on such a history.
  claim before history.parse_line(given) {
    (last io.Reader.read_line returned some(line) and line == given)
      and after history.parse_line(_) returned _ { io.Reader.read_line returned _ }
  }

  claim before Comparison.apply(_, given) {
    (last history.parse_line returned :event(parsed) and parsed == given)
      and after Comparison.apply(_, _) returned _ { history.parse_line returned _ }
  }

  // Only `--shrink` stops, and only at a difference. Otherwise each lookup that differs is printed,
  // however the run ends, and then the run doesn't pass.
  claim match result {
    :stopped(stop) => options.shrink and is_difference(stop.answers) and are_own_lines(stop.played)
    :exit(_) => differences_are_printed(options.brief, except: [])
  }

  claim if result is :exit(0) { not has_difference() }
  claim if result is :exit(1) { has_difference() and not options.shrink }

  // There's only a verdict if the whole history was played, and then everything was compared.
  claim if result is :exit(0 | 1) { is_played_out(is_quiet: options.shrink) }
  claim if result is :exit(code) { code == promised_exit_code() }

  var comparison = Comparison.new(options.top, options.compare, source, options.shrink) catch e {
    return :exit(report_exception("start", e))
  }

  var place = ""
  stopped = play_history(edit comparison, options.history, edit place, options.brief) catch e {
    at = system.unquoted_line(place)
    return :exit(match e {
      io.Error(reason) => io.report(2, "suggest-check: {reason}")
      history.Problem(problem) => io.report(2, "suggest-check: {at}: {problem.message}")
      glue.LibraryError(error) => report_exception(place, error)
      Interrupted(stop) => {
        show(place, stop.differing, options.brief)
        report_exception(place, stop.error)
      }
    })
  }

  if stopped is some(stop) { return :stopped(stop) }
  print(report.summary(comparison.events, comparison.lookups, comparison.differences))
  :exit(if comparison.differences == 0 { 0 } else { 1 })
}

// Each module that's loaded, for the run or for a trial, is the first in its Python process.
claim before Scanner.new(_) inside scanner.with_process { Scanner.new never called }

fn main() -> u8 {
  // The history is checked once, with the options and the module that were given.
  claim check_history.calls.size <= 1
  claim never uses Legacy except [scanner.with_process]
  claim never uses scanner.ask except [check_history, show_cause]
  claim before check_history(given, loaded) {
    (any cli.read<Options>(_, _, _, _, _) returned read { identical(read, given) })
      and any read_module(_) returned text { text == loaded }
  }

  // The trials have that same module and `--top`.
  claim before show_cause(_, tried, limit) {
    any check_history(given, loaded) returned _ { tried == loaded and limit == given.top }
  }

  // Reading the options "fails" for --help, which exits with 0 too.
  claim cli.read failed _ or check_history returned _ or (read_module failed _) and result == 2
  claim after check_history(_, _) returned ending {
    match ending {
      :exit(code) => result == code
      :stopped(stop) => result == 1 and show_cause(stop) returned _
    }
  }

  options = cli.read<Options>("suggest-check") catch e { return cli.report(e) }
  source = read_module(options.module) catch e { return io.report(2, "suggest-check: {e}") }
  match scanner.with_process(() => check_history(options, source)) {
    :exit(code) => code
    :stopped(stop) => {
      show_cause(stop, source, options.top)
      1
    }
  }
}
