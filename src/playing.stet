// Reads a history and plays it to a Comparison, line by line, showing what's found on the way.
import cli
import glue
import io
import ./comparison { Answers, Comparison, Interrupted, Mode }
import ./history
import ./old_module { module_failed }
import ./printing { differences_are_printed, is_printed, show }
import ./replacement
import ./trial { Step }

// The difference that `--shrink` stops at, and the lines that were played before that lookup.
pub data Stop { place: Text, answers: Answers, played: List<Step> }

// `place` is left saying how far it got, for the message if it fails.
pub fn play_history(edit comparison: Comparison, file: cli.File?, edit place: Text) -> Stop? {
  proved require comparison.differences == 0
  claim if succeeds { has_difference() == (comparison.differences != 0) }
  claim if succeeds and result is some(first) {
    comparison.mode == :shrink and is_difference(first.answers)
  } else {
    differences_are_printed(comparison.mode)
  }

  claim if succeeds and result is some(first) { are_own_lines(first.played) }
  claim if succeeds and comparison.mode == :shrink { (result is none) == not has_difference() }
  claim if succeeds and result is none { is_played_out(comparison.mode) }
  claim comparison.mode == old comparison.mode
  claim module_failed() == (fails glue.LibraryError)
  claim fails == (module_failed() or history_failed())

  var reader = io.reader_or_stdin(file?.path()), line_number = 0, played = List<Step>()
  while reader.read_line() is some(line) {
    invariant comparison.differences >= 0 and has_difference() == (comparison.differences > 0)
    invariant differences_are_printed(comparison.mode)
    invariant lines_are_parsed() and events_are_applied() and typing_is_answered(comparison.mode)
    invariant are_own_lines(played) and every step in played { step.line_number <= line_number }
    invariant not (comparison.mode == :shrink and has_difference())
    invariant not module_failed() and not history_failed()

    line_number += 1
    place = "line {line_number}"
    parsed = history.parse_line(line)
    difference = play(edit comparison, parsed, place)

    // A `type` line that differs is that lookup, and doesn't come before it.
    is_step = parsed is :event(_) or parsed is :typed(_) and difference is none
    if comparison.mode == :shrink and is_step {
      played.push(Step { line_number, written: line.trim().utf8_lossy(), line: parsed })
    }

    if difference is some(answers) { return Stop { place, answers, played } }
  }

  place = "end"
  difference = play(edit comparison, none, place)
  if difference is some(answers) { return Stop { place, answers, played } }
  none  // There was no difference to stop at.
}

// Plays a line, or with none the end of the history, and shows what that finds. With `--shrink` it
// shows nothing, and returns the difference to stop at, if there is one.
fn play(edit comparison: Comparison, line: history.Line?, place: Str) -> Answers? {
  claim if succeeds and line is some(:event(given)) { Comparison.apply(event: given) returned _ }
  claim if succeeds and line is some(:typed(text)) { is_answered(text, comparison.mode) }
  claim if succeeds {
    comparison.differences >= old comparison.differences
      and has_difference() == (comparison.differences > old comparison.differences)
  }

  found = answers_to(edit comparison, line) catch Interrupted(interrupted) {
    show(place, interrupted.differing, comparison.mode)
    fail interrupted.error
  }

  if comparison.mode == :shrink { return found.first_where(answers => answers.differ()) }
  show(place, found, comparison.mode)
  none
}

// A `type` line has its answers shown even if they agree. Anything else only has those that differ.
fn answers_to(edit comparison: Comparison, line: history.Line?) -> List<Answers> {
  match line {
    some(:event(event)) => comparison.apply(event)
    some(:typed(text)) => [comparison.look_up(text)]
    some(:blank) => []
    none => comparison.finish()
  }
}

pub spec fn has_difference() -> Bool {
  any Comparison.look_up(_, _) returned answers { answers.differ() }
}

pub spec fn is_difference(answers: Answers) -> Bool {
  answers.differ() and any Comparison.look_up(_, _) returned found { found == answers }
}

// The steps are lines that were read, and each is played as it was parsed then.
pub spec fn are_own_lines(steps: [Step]) -> Bool {
  trial.is_in_order(steps) and every step in steps {
    any history.parse_line(line) returned parsed {
      step.written.bytes == line.trim() and step.line == parsed
    }
  }
}

pub spec fn is_played_out(mode: Mode) -> Bool {
  (io.Reader.read_line returned none)
    and lines_are_parsed()
    and events_are_applied()
    and typing_is_answered(mode)
    and (Comparison.finish returned _)
    and after Comparison.apply(_, _) returned _ { Comparison.finish returned _ }
}

spec fn lines_are_parsed() -> Bool {
  after io.Reader.read_line(_, _) returned some(line) { history.parse_line(line) returned _ }
}

spec fn events_are_applied() -> Bool {
  after history.parse_line(_) returned :event(parsed) { Comparison.apply(event: parsed) returned _ }
}

spec fn typing_is_answered(mode: Mode) -> Bool {
  after history.parse_line(_) returned :typed(text) { is_answered(text, mode) }
}

spec fn is_answered(text: Str, mode: Mode) -> Bool {
  any Comparison.look_up(_, typed) returned answers {
    typed == text and (mode == :shrink or is_printed(answers))
  }
}

// The history couldn't be read, or one of its lines or events wasn't accepted.
pub spec fn history_failed() -> Bool {
  (io.reader_or_stdin failed _)
    or (io.Reader.read_line failed _)
    or (history.parse_line failed _)
    or (replacement.apply failed _)
}
