// Decides how a run ends: with a summary, with a message, or with the cause of a difference.
import glue
import io
import system
import ./comparison { Comparison }
import ./history
import ./old_module { OldModule, module_failed }
import ./options { Options }
import ./playing {
  Stop, are_own_lines, has_difference, history_failed, is_difference, is_played_out, play_history,
}
import ./printing { differences_are_printed, is_example_printed, is_printed, print, show }
import ./ranking { Limit }
import ./report
import ./shrink
import ./trial { Setup }

pub type Ending = exit(code: u8) | stopped(Stop)

pub fn check_history(options: Options, source: Text?) -> Ending {
  // One comparison, set up as the options say, gets the whole history.
  claim Comparison.new.calls.size <= 1
  claim before OldModule.new(loaded) { loaded == source }
  claim before Comparison.look_up(used, _) { follows(options, used) }
  claim before Comparison.apply(used, _) { follows(options, used) }

  // No line or event is made up, or played twice. Both sides would agree on such a history.
  claim before history.parse_line(given) {
    (last io.Reader.read_line returned some(line) and line == given)
      and after history.parse_line(_) returned _ { io.Reader.read_line returned _ }
  }

  claim before Comparison.apply(_, given) {
    (last history.parse_line returned :event(parsed) and parsed == given)
      and after Comparison.apply(_, _) returned _ { history.parse_line returned _ }
  }

  // Only `--shrink` stops, and only at a difference.
  claim if result is :stopped(stop) {
    options.shrink and is_difference(stop.answers) and are_own_lines(stop.played)
  }

  // Otherwise each lookup that differs is printed, however the run ends.
  claim if result is :exit(_) { differences_are_printed(options.mode()) }
  claim if result is :exit(1) { has_difference() and not options.shrink }

  // There's only a verdict if the whole history was played, and then everything was compared.
  claim if result is :exit(0 | 1) { is_played_out(options.mode()) }
  claim if result is :exit(code) { code == promised_exit_code() }

  var comparison = Comparison.new(options.top, options.compare, source, options.mode()) catch e {
    return :exit(report_module_failure("start", e))
  }

  var place = ""
  stopped = play_history(edit comparison, options.history, edit place) catch e {
    at = system.unquoted_line(place)
    return :exit(match e {
      io.Error(reason) => io.report(2, "suggest-check: {reason}")
      history.Problem(problem) => io.report(2, "suggest-check: {at}: {problem.message}")
      glue.LibraryError(error) => report_module_failure(place, error)
    })
  }

  if stopped is some(stop) { return :stopped(stop) }
  print(report.summary(comparison.events, comparison.lookups, comparison.differences))
  :exit(if comparison.differences == 0 { 0 } else { 1 })
}

fn report_module_failure(place: Str, error: glue.LibraryError) -> u8 {
  io.report(3, "suggest-check: {system.unquoted_line(place)}: the old module failed: {error}")
}

pub fn show_cause(stop: Stop, source: Text?, limit: Limit) {
  claim before shrink.cut_down(setup, played) {
    setup == Setup { source, limit, typed: stop.answers.typed } and played == stop.played
  }

  // The difference is shown, whether or not it can be cut down.
  claim any shrink.cut_down(_, _) returned cut {
    if cut is some(example) { is_example_printed(example) } else { is_printed(stop.answers) }
  }

  match shrink.cut_down(Setup { source, limit, typed: stop.answers.typed }, stop.played) {
    some(example) => print(report.cut_down(stop.place, example))
    none => {
      show(stop.place, [stop.answers], :full)
      Log.line("suggest-check: this difference can't be reproduced from the history's own lines")
    }
  }
}

spec fn follows(options: Options, comparison: Comparison) -> Bool {
  comparison.limit == options.top
    and comparison.scope == options.compare
    and comparison.mode == options.mode()
}

spec fn promised_exit_code() -> Int {
  if module_failed() { 3 } else if history_failed() { 2 } else if has_difference() { 1 } else { 0 }
}
