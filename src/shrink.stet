// Cuts a history down to the lines that it takes to show a difference.
import ./comparison { Answers }
import ./trial { Setup, Step }

// A trial that shows the difference, and the answers to its last line.
pub data Example { steps: List<Step>, answers: Answers }

// What's left out of a trial, starting at some step.
type Cut = entry | line | pair

// Returns none if the difference doesn't show even with every step.
pub fn cut_down(setup: Setup, played: [Step]) -> Example? {
  var example = Example { steps: played, answers: try trial.run(setup, played) }
  example.cut_stretches(setup)

  // One cut can allow another that was tried before it, so this ends with a round that makes none.
  loop {
    size = example.steps.size
    for cut in Cut.all { example.cut_everywhere(setup, cut) }
    if example.steps.size == size { return example }
  }
}

// This is only for speed. Most of a long history can go in a few trials, so it tries leaving out
// each half, then each quarter, and so on.
fn Example.cut_stretches(edit self, setup: Setup) {
  var width = @steps.size / 2
  while width > 2 {
    var end = @steps.size
    while end > 0 {
      start = max(end - width, 0)
      @offer(setup, without_wrong_ids(@steps[..start] + @steps[end..]))
      end = start
    }

    width = min(width, @steps.size) / 2
  }
}

// Few stretches could go if the later events of the entries that they add had to stay.
fn without_wrong_ids(steps: [Step]) -> List<Step> {
  var kept = List<Step>(), ids = Set<Text>()
  for step in steps {
    if step.line is :event(:change(id, change)) {
      if ids.has(id) == (change is :add(_)) { continue }
      if change is :delete { ids.swap_remove(id) } else { ids.add(id) }
    }

    kept.push(step)
  }

  kept
}

// This goes backward, since a step can usually only go once those that depend on it have.
fn Example.cut_everywhere(edit self, setup: Setup, cut: Cut) {
  for at in reverse 0..@steps.size {
    if cut.fits(@steps, at) { @offer(setup, cut.apply(@steps, at)) }
  }
}

// Takes these steps in place of its own, if they show the difference too.
fn Example.offer(edit self, setup: Setup, take steps: List<Step>) {
  answers = trial.run(setup, steps) else return
  self = Example { steps, answers }
}

fn Cut.fits(self, steps: [Step], at: Size) -> Bool {
  match self {
    :entry => at < steps.size and steps[at].line is :event(:change(_, :add(_)))
    :line => at < steps.size
    :pair => at + 1 < steps.size
  }
}

fn Cut.apply(self, steps: [Step], at: Size) -> List<Step> {
  require @fits(steps, at)

  match self {
    :entry => steps[..at] + without_entry(steps[at..])
    :line => steps[..at] + steps[at + 1..]
    :pair => steps[..at] + steps[at + 2..]
  }
}

// Leaves out the events of the entry that the first step adds. Once that's deleted, its id is free
// for another entry.
fn without_entry(steps: [Step]) -> List<Step> {
  :event(:change(id, _)) = steps[0].line else panic("the first step adds an entry")
  deleted_at = steps.find_where(step => step.line == :event(:change(id, :delete)))
  end = if deleted_at is some(at) { at + 1 } else { steps.size }
  steps[..end].filter(step => not is_about(step, id)) + steps[end..]
}

fn is_about(step: Step, id: Str) -> Bool {
  step.line is :event(:change(changed, _)) and changed == id
}
