// Prints the reports that report.stet words, and defines for claims what it is to be printed.
import ./brief
import ./comparison { Answers, Comparison, Mode, has_no_text_twice }
import ./report
import ./shrink

pub fn print(text: Str) {
  claim Console.print(text.trim_suffix("\n")) called

  Console.print(text.trim_suffix("\n"))
}

pub fn show(place: Str, shown: [Answers], mode: Mode) {
  proved require has_no_text_twice(shown)
  claim every answers in shown { is_shown(answers, mode) }
  claim if shown is [only] { is_printed(only) }  // So a `type` line is printed as usual.
  claim if mode == :brief { show_groups.calls.size == 1 }
  claim before show_groups(_, groups) {
    every answers in shown { brief.times_named(groups, answers.typed) == 1 }
  }

  if mode == :brief {
    show_groups(place, brief.group(shown))
  } else {
    for answers in shown { print(report.answers(place, answers)) }
  }
}

fn show_groups(place: Str, groups: [brief.Group]) {
  claim every group in groups { is_group_printed(group) }
  claim every group in groups { group.repeats.size > 0 or is_printed(group.first) }
  claim print.calls.size == groups.size

  for group in groups { print(report.group(place, group)) }
}

// Each lookup that differed has been printed since.
pub spec fn differences_are_printed(mode: Mode) -> Bool {
  after Comparison.look_up(_, _) returned answers {
    not answers.differ() or is_shown(answers, mode)
  }
}

spec fn is_shown(answers: Answers, mode: Mode) -> Bool {
  if mode == :brief { is_printed_in_group(answers) } else { is_printed(answers) }
}

pub spec fn is_printed(answers: Answers) -> Bool {
  any report.answers(_, shown) returned text {
    shown == answers and any print(printed) returned _ { printed == text }
  }
}

spec fn is_printed_in_group(answers: Answers) -> Bool {
  any report.group(_, group) returned text {
    group.shows(answers) and any print(printed) returned _ { printed == text }
  }
}

spec fn is_group_printed(group: brief.Group) -> Bool {
  any report.group(_, shown) returned text {
    shown == group and any print(printed) returned _ { printed == text }
  }
}

pub spec fn is_example_printed(example: shrink.Example) -> Bool {
  any report.cut_down(_, shown) returned text {
    shown == example and any print(printed) returned _ { printed == text }
  }
}
