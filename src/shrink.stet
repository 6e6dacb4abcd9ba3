// Cuts a history down to the lines that it takes to show a difference.
import ./comparison { Answers }
import ./trial { Setup, Step }

// A trial that shows the difference, and the answers to its last line.
pub data Example { steps: List<Step>, answers: Answers }

// What's left out of a trial, starting at some step.
type Cut = entry | line | pair

// Returns none if the difference doesn't show even with every step.
pub fn cut_down(setup: Setup, played: [Step]) -> Example? {
  claim if result is none { is_ruled_out(setup, played) }
  claim if result is some(kept) { are_among(kept.steps, played) and kept.is_confirmed(setup) }
  claim if result is some(kept) {
    every cut: Cut { cut.is_exhausted(setup, kept.steps) }
  }

  var example = Example { steps: played, answers: try trial.run(setup, played) }
  example.cut_stretches(setup)

  // One cut can allow another that was tried before it, so this ends with a round that makes none.
  loop {
    invariant are_among(example.steps, played) and example.is_confirmed(setup)

    size = example.steps.size
    for done, cut in Cut.all {
      invariant example.steps.size < size
        or every i in 0..done { Cut.all[i].is_exhausted(setup, example.steps) }

      example.cut_everywhere(setup, cut)
    }

    if example.steps.size == size { return example }
  }
}

// This is only for speed. Most of a long history can go in a few trials, so it tries leaving out
// each half, then each quarter, and so on.
fn Example.cut_stretches(edit self, setup: Setup) {
  claim @is_cut_from(old self, setup)

  var width = @steps.size / 2
  while width > 2 {
    var end = @steps.size
    while end > 0 {
      invariant @is_cut_from(old self, setup)  // The prover takes a long search to find this.

      start = max(end - width, 0)
      @offer(setup, without_wrong_ids(@steps[..start] + @steps[end..]))
      end = start
    }

    width = min(width, @steps.size) / 2
  }
}

// Few stretches could go if the later events of the entries that they add had to stay.
fn without_wrong_ids(steps: [Step]) -> List<Step> {
  claim are_among(result, steps)

  var kept = List<Step>(), ids = Set<Text>()
  for step in steps {
    if step.line is :event(:change(id, change)) {
      if ids.has(id) == (change is :add(_)) { continue }
      if change is :delete { ids.swap_remove(id) } else { ids.add(id) }
    }

    kept.push(step)
  }

  kept
}

// This goes backward, since a step can usually only go once those that depend on it have.
fn Example.cut_everywhere(edit self, setup: Setup, cut: Cut) {
  claim @is_cut_from(old self, setup)
  claim @steps.size < old @steps.size or self == old self and cut.is_exhausted(setup, @steps)

  for at in reverse 0..@steps.size {
    invariant @is_cut_from(old self, setup)
    invariant @steps.size < old @steps.size
      or self == old self and every i in at..@steps.size { cut.is_ruled_out_at(setup, @steps, i) }

    if cut.fits(@steps, at) { @offer(setup, cut.apply(@steps, at)) }
  }
}

// Takes these steps in place of its own, if they show the difference too.
fn Example.offer(edit self, setup: Setup, take steps: List<Step>) {
  answers = trial.run(setup, steps) else return
  self = Example { steps, answers }
}

fn Cut.fits(self, steps: [Step], at: Size) -> Bool {
  claim result == (at < steps.size and @leaves(steps[at..]) is not none)

  match self {
    :entry => at < steps.size and steps[at].line is :event(:change(_, :add(_)))
    :line => at < steps.size
    :pair => at + 1 < steps.size
  }
}

fn Cut.apply(self, steps: [Step], at: Size) -> List<Step> {
  require @fits(steps, at)
  claim @leaves(steps[at..]) is some(left) and result == steps[..at] + left
  claim are_among(result, steps) and result.size < steps.size

  match self {
    :entry => steps[..at] + without_entry(steps[at..])
    :line => steps[..at] + steps[at + 1..]
    :pair => steps[..at] + steps[at + 2..]
  }
}

// Leaves out the events of the entry that the first step adds. Once that's deleted, its id is free
// for another entry.
fn without_entry(steps: [Step]) -> List<Step> {
  :event(:change(id, _)) = steps[0].line else panic("the first step adds an entry")
  deleted_at = steps.find_where(step => step.line == :event(:change(id, :delete)))
  end = if deleted_at is some(at) { at + 1 } else { steps.size }
  steps[..end].filter(step => not is_about(step, id)) + steps[end..]
}

fn is_about(step: Step, id: Str) -> Bool {
  step.line is :event(:change(changed, _)) and changed == id
}

// The steps are some of the others, in their order.
spec fn are_among(steps: [Step], others: [Step]) -> Bool {
  (every step in steps { others.has(step) })
    and (trial.is_in_order(steps) or not trial.is_in_order(others))
}

// A trial of just its steps was run, and gave its answers.
spec fn Example.is_confirmed(self, setup: Setup) -> Bool {
  any trial.run(used, tried) returned found {
    used == setup and tried == @steps and found == @answers
  }
}

spec fn Example.is_cut_from(self, other: Example, setup: Setup) -> Bool {
  self == other or are_among(@steps, other.steps) and @is_confirmed(setup)
}

// A trial of just these steps was run, and didn't show the difference.
spec fn is_ruled_out(setup: Setup, steps: [Step]) -> Bool {
  any trial.run(used, tried) returned none { used == setup and tried == steps }
}

spec fn Cut.is_exhausted(self, setup: Setup, steps: [Step]) -> Bool {
  every at in 0..steps.size { @is_ruled_out_at(setup, steps, at) }
}

spec fn Cut.is_ruled_out_at(self, setup: Setup, steps: [Step], at: Int) -> Bool {
  if @leaves(steps[at..]) is some(left) { is_ruled_out(setup, steps[..at] + left) } else { true }
}

// What's left if this cut is made at the first step, or none if it can't be made there. These are
// the cuts in NOTES.md, and are deliberately not taken from the code.
spec fn Cut.leaves(self, steps: [Step]) -> [Step]? {
  match self {
    :entry if steps.size >= 1 and steps[0].line is :event(:change(id, :add(_))) => {
      last = steps.find_where(step => step.line == :event(:change(id, :delete)))
      end = if last is some(at) { at + 1 } else { steps.size }
      others = steps[..end].filter(step => {
        not (step.line is :event(:change(changed, _)) and changed == id)
      })

      others + steps[end..]
    }
    :line if steps.size >= 1 => steps[1..]
    :pair if steps.size >= 2 => steps[2..]
    else => none
  }
}
