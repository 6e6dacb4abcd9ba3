// Runs in which the old module fails. One that ends its process would fail any Stet test, so that's
// left to test/faulty_module.py and test/run.sh.
import system { FakeDisk, FakeEnv, FakeLog, FakeStdout }
import ../faults
import ../main { rent, rent_table, run_module }

with Env = FakeEnv.new(),
  Fs, Disk = FakeDisk.new(),
  Log = FakeLog.new(),
  Stdout, Console = FakeStdout.new()

test "a module that can't be loaded fails at the start" {
  source = each("def normalize(text:\n", "", "\u{0}", "import nothing", "raise SystemExit(0)")
  expect run_module(source, "add 1 Rent\n") == 3 and Stdout.out == ""
  expect Log.lines[0].starts_with("suggest-check: start: the old module failed")
}

test "an exception in Python isn't taken for agreement" {
  source = faults.fails_to_normalize()
  expect run_module(source, "add 1 A\n") == 3 and Stdout.out == ""
  expect Log.lines == [`suggest-check: line 1: the old module failed: "KeyError: 'A'"`]
}

test "a difference that's found just before an exception in Python is still shown" {
  (scope, place) = each(("changed", "line 1"), ("end", "end"))
  source = faults.fails_unless_empty()
  expect run_module(source, "add 1 A\n", ["--compare", scope]) == 3
  expect Log.lines == ["suggest-check: {place}: the old module failed: \"KeyError: 'a'\""]
  expect Stdout.out == """
    {place}: "" differs
           old module  score  prefix tree  score
    !  1.  (none)          -  A [1]            0

    """
}

test "an exception whose own message is faulty stops the run as any other does" {
  source = faults.rounds_up_and_fails_badly_on("rent")
  expect run_module(source, rent, ["--compare", "end"]) == 3
  expect Log.lines
    == [`suggest-check: end: the old module failed: "NoIndex, whose own message is faulty"`]
  reports = ["", "Rent", "r", "re", "ren"].map(text => "end: \"{text}\" differs\n{rent_table}\n")
  expect Stdout.out == reports.join("")
}

test "--brief prints what was found before an exception at the same place" {
  source = faults.rounds_up_and_fails_on("ren")
  expect run_module(source, rent, ["--brief", "--compare", "end"]) == 3
  expect Log.lines[0].starts_with("suggest-check: end: the old module failed")
  expect Stdout.out == """
    end: "" differs
    {rent_table}
      also "Rent", "r", "re"

    """
}

test "--shrink reports an error that comes before any difference" {
  (line, code) = each(("pick 2", 2), ("show 1", 3))
  history = "add 1 A\ntype a\n{line}\npick 1\nage\nage\nage\n"
  expect run_module(faults.rounds_up_and_lacks_show(), history, ["--shrink"]) == code
  expect Stdout.out == "" and Log.lines[0].starts_with("suggest-check: line 3: ")
}
