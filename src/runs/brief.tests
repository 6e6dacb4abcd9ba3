// Runs with `--brief`.
import system { FakeDisk, FakeEnv, FakeLog, FakeStdout }
import ../comparison { Scope }
import ../faults
import ../main { Choice, rent, rent_table, run, run_module }

with Env = FakeEnv.new(),
  Fs, Disk = FakeDisk.new(),
  Log = FakeLog.new(),
  Stdout, Console = FakeStdout.new()

test "--brief names the longer prefixes under one table, and each place starts afresh" {
  expect run_module(faults.rounds_up(), rent, ["--brief"]) == 1
  expect Stdout.out == """
    line 5: "" differs
    {rent_table}
      also "r", "re", "ren", "rent"
    end: "" differs
    {rent_table}
      also "Rent", "r", "re", "ren", "rent"
    5 events, 31 lookups compared, 11 differences

    """
}

test "--brief reports each text that starts with no reported one" {
  history = "add b Budget\nadd r Rent\nadd t Tax\npick b\npick b\npick r\npick t\nage\nage\nage\n"
  expect run_module(faults.rounds_up(), history, ["--brief", "--top", "1", "--compare", "end"]) == 1
  expect Stdout.out == """
    end: "Rent" differs
           old module  score  prefix tree  score
    !  1.  Rent [r]       13  Rent [r]        12
    end: "Tax" differs
           old module  score  prefix tree  score
    !  1.  Tax [t]        13  Tax [t]         12
    end: "r" differs
           old module  score  prefix tree  score
    !  1.  Rent [r]       13  Rent [r]        12
      also "re", "ren", "rent"
    end: "t" differs
           old module  score  prefix tree  score
    !  1.  Tax [t]        13  Tax [t]         12
      also "ta", "tax"
    10 events, 17 lookups compared, 9 differences

    """
}

test "--brief shows a name that's stale and one that's missing" {
  expect run_module(faults.keeps_old_key(), "add 1 Rent\nrename 1 Review\n", ["--brief"]) == 1
  expect Stdout.out == """
    line 2: "ren" differs
           old module  score  prefix tree  score
    !  1.  Review [1]      0  (none)           -
      also "rent"
    line 2: "rev" differs
           old module  score  prefix tree  score
    !  1.  (none)          -  Review [1]       0
      also "revi", "revie", "review"
    end: "Rent" differs
           old module  score  prefix tree  score
    !  1.  Review [1]      0  (none)           -
    end: "Review" differs
           old module  score  prefix tree  score
    !  1.  (none)          -  Review [1]       0
    end: "ren" differs
           old module  score  prefix tree  score
    !  1.  Review [1]      0  (none)           -
      also "rent"
    end: "rev" differs
           old module  score  prefix tree  score
    !  1.  (none)          -  Review [1]       0
      also "revi", "revie", "review"
    2 events, 25 lookups compared, 14 differences

    """
}

test "--brief doesn't hide one wrong score under the table of another" {
  history = "add 2 Bus\npick 2\npick 2\npick 2\n{rent}"
  expect run_module(faults.rounds_up(), history, ["--brief", "--top", "1", "--compare", "end"]) == 1
  expect Stdout.out == """
    end: "" differs
           old module  score  prefix tree  score
    !  1.  Bus [2]        38  Bus [2]         37
      also "Bus", "b", "bu", "bus"
    end: "Rent" differs
    {rent_table}
    end: "r" differs
    {rent_table}
      also "re", "ren", "rent"
    9 events, 10 lookups compared, 10 differences

    """
}

test "--brief leaves type lines as they are" {
  history = "{rent}type r\ntype re\ntype x\n"
  expect run_module(faults.rounds_up(), history, ["--brief", "--compare", "end"]) == 1
  expect Stdout.out == """
    line 6: "r" differs
    {rent_table}
    line 7: "re" differs
    {rent_table}
    line 8: "x" suggests nothing
    end: "" differs
    {rent_table}
      also "Rent", "r", "re", "ren", "rent"
    5 events, 9 lookups compared, 8 differences

    """
}

test "--brief changes nothing in a run that passes" {
  expect run("add 1 Rent\nadd 2 Review\npick 2\ntype re\n", ["--brief"]) == 0
  expect Stdout.out == """
    line 4: "re" suggests
      1.  Review [2]  100
      2.  Rent [1]      0
    3 events, 31 lookups compared, no differences

    """
}

test "--brief prints what was found before a mistake" {
  expect run_module(faults.rounds_up(), "{rent}pick 2\n", ["--brief"]) == 2
  expect Log.lines == ["suggest-check: line 6: no entry has this id"]
  expect Stdout.out == """
    line 5: "" differs
    {rent_table}
      also "r", "re", "ren", "rent"

    """
}

test "--brief changes nothing with --shrink" {
  expect run_module(faults.rounds_up(), rent, ["--brief", "--shrink"]) == 1
  expect Stdout.out == """
    add 1 Rent
    pick 1
    age
    age
    age
    type
    # line 6: "" differs
    #        old module  score  prefix tree  score
    # !  1.  Rent [1]       13  Rent [1]        12
    # first seen at line 5

    """
}

// A report as it's printed, with the quoted texts that it names. The summary is one with no text.
data Printed { place: Text, texts: List<Text>, rows: List<Text> }

fn take_reports() -> List<Printed> {
  output = replace(edit Stdout.out, []).utf8_lossy()
  var reports = List<Printed>()
  for line in output.lines() {
    if line.strip_prefix("  also ") is some(rest) {
      for text in rest.split_text(", ") { reports[reports.size - 1].texts.push(text) }
    } else if line.starts_with(" ") or line.starts_with("!") {
      reports[reports.size - 1].rows.push(line)
    } else if line.strip_suffix(" differs") is some(heading)
        and heading.cut_text(": ") is (place, some(text)) {
      reports.push(Printed { place, texts: [text], rows: [] })
    } else {
      reports.push(Printed { place: line, texts: [], rows: [] })
    }
  }

  reports
}

// What the reports would be if each text had its own, in an order that doesn't depend on theirs.
fn unfolded(reports: [Printed]) -> List<(Text, Text, List<Text>)> {
  reports.flat_map(one => one.texts.map(text => (one.place, text, one.rows))).sorted()
}

test "--brief names each difference once, under its own table, and changes nothing else" (
  scope: Scope,
  choices: [Choice; 6],
) {
  set_time_limit(120s)
  source = each(faults.rounds_up(), faults.keeps_old_key(), faults.remembers_answers())
  lines = ["pick 2", "age", "age", "hide 1", "rename 2 Ba", "type a", "alias 1 B", "add 3 A b"]
  history = "add 1 Ab\nadd 2 Aa\npick 1\nage\n" + choices.map(choice => lines[choice]).join("\n")
  options: List<Text> = ["--compare", scope.name, "--top", "2"]
  code = run_module(source, history, options)
  full = take_reports()
  expect run_module(source, history, options + ["--brief"]) == code
  short = take_reports()
  expect unfolded(short) == unfolded(full)
  expect short.filter(one => one.texts.is_empty()) == full.filter(one => one.texts.is_empty())
}
