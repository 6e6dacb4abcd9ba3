// For `--brief`: finds the texts that would only repeat a shorter text's table.
import ./comparison { Answers, has_no_text_twice }

// One report. `first` is in its heading, and the `repeats` are only named under it.
pub data Group { first: Answers, repeats: List<Answers> = [] }

// The group names the text, and its table has just that text's rows.
pub spec fn Group.shows(self, answers: Answers) -> Bool {
  (@first == answers or @repeats.has(answers))
    and identical(@first.from_module, answers.from_module)
    and identical(@first.from_tree, answers.from_tree)
}

spec fn times_found(found: [Answers], text: Str) -> Int {
  found.count(answers => answers.typed == text)
}

// How many times the text is named, in a heading or under one.
pub spec fn times_named(groups: [Group], text: Str) -> Int {
  groups.sum(one => Int(one.first.typed == text) + times_found(one.repeats, text))
}

// Starting with the shorter text isn't enough. A longer one can have other rows, and then its
// scores would never be shown.
fn is_repeat(longer: Answers, shorter: Answers) -> Bool {
  longer.typed.starts_with(shorter.typed)
    and longer.from_module == shorter.from_module
    and longer.from_tree == shorter.from_tree
}

// Takes one place's answers, in order of their texts, and keeps that order.
pub fn group(found: [Answers]) -> List<Group> {
  claim every answers in found {
    any one in result { one.shows(answers) }
  }

  claim every text: Text { times_named(result, text) == times_found(found, text) }
  claim if has_no_text_twice(found) {
    every answers in found { times_named(result, answers.typed) == 1 }
  }

  // Only a text that starts with a heading's goes under it, and no heading could have.
  claim every one in result {
    every repeat in one.repeats { repeat.typed.starts_with(one.first.typed) }
  }

  claim every j in 0..result.size {
    every i in 0..j { not is_repeat(result[j].first, result[i].first) }
  }

  claim if found is [only] { result == [Group { first: only }] }

  var groups = List<Group>()
  for answers in found {
    match groups.find_last_where(earlier => is_repeat(answers, earlier.first)) {
      some(at) => groups[at].repeats.push(answers)
      none => groups.push(Group { first: answers })
    }
  }

  groups
}
