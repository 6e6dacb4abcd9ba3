// Runs with `--shrink`.
import system { FakeDisk, FakeEnv, FakeLog, FakeStdout }
import ../comparison { Scope }
import ../faults
import ../history
import ../main { Choice, rent, rent_table, run, run_module }
import ../scanner

with Env = FakeEnv.new(),
  Fs, Disk = FakeDisk.new(),
  Log = FakeLog.new(),
  Stdout, Console = FakeStdout.new()

// What `--shrink` prints if the difference in Rent's score needs every line.
fn uncut(history: Str) -> Text {
  size = history.lines().size
  comments = "line {size + 1}: \"\" differs\n{rent_table}\nfirst seen at line {size}"
  "{history}type\n" + comments.lines().map(line => "# {line}\n").join("")
}

test "with no difference, --shrink prints just the summary" {
  expect run("add 1 Rent\npick 1\ntype re\nage\n", ["--shrink"]) == 0
  expect Stdout.out == "3 events, 22 lookups compared, no differences\n"
}

test "--shrink prints my own lines, and a wrong one after the difference doesn't matter" {
  history = "# Monday\nadd rep Annual Report\n  add ren  Rent  \nalias rep Report\npick ren\n"
    + "type re\n\nage\npick rep\nhide rep\nage\nshow rep\nage\npick nobody\n"
  expect run_module(faults.rounds_up(), history, ["--shrink"]) == 1 and Log.lines == []
  expect Stdout.out == """
    add ren  Rent
    pick ren
    age
    age
    age
    type
    # line 6: "" differs
    #        old module  score  prefix tree  score
    # !  1.  Rent [ren]     13  Rent [ren]      12
    # first seen at line 13

    """
}

test "trials have the same --top" {
  history = "add a Zoo\nalias a Animals\ndelete a\nadd a Rent\nadd b Review\nalias b Audit\n"
    + "hide a\nshow a\n"
  expect run_module(faults.hides_too_late(), history, ["--shrink", "--top", "1"]) == 1
  expect Stdout.out == """
    add a Rent
    add b Review
    hide a
    type
    # line 4: "" differs
    #        old module  score  prefix tree  score
    # !  1.  (none)          -  Review [b]       0
    # first seen at line 7

    """
}

test "a difference at the end is cut down, even if it's kept in a global" {
  history = "add 1 Rent\nadd 2 Budget\nhide 1\npick 2\ndelete 1\nage\nadd 1 Review\npick 1\n"
  expect run_module(faults.hides_ids(), history, ["--shrink", "--compare", "end"]) == 1
  expect Stdout.out == """
    add 1 Rent
    hide 1
    delete 1
    add 1 Review
    type
    # line 5: "" differs
    #        old module  score  prefix tree  score
    # !  1.  (none)          -  Review [1]       0
    # first seen at end

    """
}

test "a type line of mine is kept if the module remembers it" {
  history = "add 1 Rent\nadd 2 Budget\ntype RE\ntype b\npick 2\nhide 1\ntype   Ré\nshow 1\n"
  expect run_module(faults.remembers_answers(), history, ["--shrink", "--compare", "end"]) == 1
  expect Stdout.out == """
    add 1 Rent
    type RE
    hide 1
    type Ré
    # line 4: "Ré" differs
    #        old module  score  prefix tree  score
    # !  1.  Rent [1]        0  (none)           -
    # first seen at line 7

    """
}

test "a difference that needs one of the command's own lookups is shown uncut" {
  history = "add 1 Rent\npick 1\nhide 1\nshow 1\n"
  expect run_module(faults.remembers_answers(), history, ["--shrink"]) == 1
  expect Log.lines.size == 1 and Log.lines[0].contains("can't be reproduced")
  expect Stdout.out == """
    line 3: "" differs
           old module  score  prefix tree  score
    !  1.  Rent [1]      100  (none)           -

    """
}

test "--shrink makes no lookup after the first that differs" {
  source = faults.fails_unless_empty()
  expect run_module(source, "add 1 A\n", ["--shrink", "--compare", each(Scope.all).name]) == 1
  expect Stdout.out.starts_with("add 1 A\ntype\n# line 2: ") and Log.lines == []
  expect scanner.looked_up().all(typed => typed == "")
}

test "the type line that differs isn't played twice in a trial" {
  source = faults.makes_up_entry_once()
  expect run_module(source, "type a\n", ["--shrink"]) == 1
  expect Stdout.out.starts_with("type a\n# line 1: \"a\" differs\n")
}

test "a kept line loses only what a run would ignore" {
  history = "\u{feff}\tadd\t1 A\u{1b}B\u{a0} \r\npick 1\r\nage\r\nage\r\nage"
  expect run_module(faults.rounds_up(), history, ["--shrink"]) == 1
  expect Stdout.out.starts_with("add\t1 A\u{1b}B\u{a0}\npick 1\nage\nage\nage\ntype\n# ")
}

test "whatever name the module makes up, its report stays in comments" {
  source = faults.makes_up_entry(`a\nb\rc\vd\fe\x85f\u2028g\u2029h`)
  expect run_module(source, "", ["--shrink"]) == 1
  for line in Stdout.out.lines()[1..] { expect history.parse_line(line) == :blank }
}

test "--shrink is right about a module that uses decimal, wraps its output or patches a library" {
  source = each(
    faults.rounds_up_by_decimal(),
    faults.rounds_up_and_wraps_output(),
    faults.rounds_up_by_patching_counter(),
  )
  expect run_module(source, rent, ["--shrink"]) == 1 and Log.lines == []
  expect Stdout.out == uncut(rent)
}

test "--shrink keeps the line that changes how a library rounds" {
  source = faults.rounds_up_after_hide()
  history = "add 1 Rent\nadd 2 Bus\nhide 2\npick 1\nage\nage\nage\n"
  expect run_module(source, history, ["--shrink"]) == 1 and Log.lines == []
  expect Stdout.out == uncut(history)
}

test "a run passes with --shrink exactly when it does without, and stops at its first report" (
  scope: Scope,
  choices: [Choice; 6],
) {
  set_time_limit(120s)
  source = each(faults.rounds_up(), faults.hides_ids(), faults.remembers_answers())
  lines = ["pick 1", "age", "age", "hide 1", "show 1", "type a", "delete 1\nadd 1 B", "add 2 A"]
  history = "add 1 A\npick 1\n" + choices.map(choice => lines[choice]).join("\n")
  code = run_module(source, history, ["--compare", scope.name])
  whole = replace(edit Stdout.out, []).utf8_lossy()
  shrunk_code = run_module(source, history, ["--compare", scope.name, "--shrink"])
  shrunk = Stdout.out.utf8_lossy()
  expect (shrunk_code == 0) == (code == 0)

  heading = whole.lines().first_where(line => line.ends_with(" differs")) else {
    expect shrunk_code == code
    expect shrunk.lines() == whole.lines().filter(line => line.ends_with("no differences"))
    return
  }

  (place, some(rest)) = heading.cut(':') else panic("a report starts with its place")
  is_cut_down = shrunk.contains(rest) and shrunk.ends_with("# first seen at {place}\n")
  expect shrunk_code == 1 and (is_cut_down or shrunk.starts_with(heading))
}
