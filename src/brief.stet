// For `--brief`: finds the texts that would only repeat a shorter text's table.
import ./comparison { Answers }

// One report. `first` is in its heading, and the `repeats` are only named under it.
pub data Group { first: Answers, repeats: List<Answers> = [] }

// The group names the text, and its table has just that text's rows.
pub spec fn Group.shows(self, answers: Answers) -> Bool {
  (@first == answers or @repeats.has(answers))
    and identical(@first.from_scan, answers.from_scan)
    and identical(@first.from_tree, answers.from_tree)
}

// Starting with the shorter text isn't enough. A longer one can have other rows, and then its
// scores would never be shown.
fn is_repeat(longer: Answers, shorter: Answers) -> Bool {
  longer.typed.starts_with(shorter.typed)
    and longer.from_scan == shorter.from_scan
    and longer.from_tree == shorter.from_tree
}

// Takes one place's answers, in order of their texts, and keeps that order.
pub fn group(found: [Answers]) -> List<Group> {
  claim every answers in found {
    any one in result { one.shows(answers) }
  }

  claim if found is [only] { result == [Group { first: only }] }

  var groups = List<Group>()
  for answers in found {
    match groups.find_last_where(earlier => is_repeat(answers, earlier.first)) {
      some(at) => groups[at].repeats.push(answers)
      none => groups.push(Group { first: answers })
    }
  }

  groups
}
