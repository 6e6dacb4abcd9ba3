// Which texts a run compares, and how it shows and counts those that differ.
import system { FakeDisk, FakeEnv, FakeLog, FakeStdout }
import ../faults
import ../main { run, run_module }

with Env = FakeEnv.new(),
  Fs, Disk = FakeDisk.new(),
  Log = FakeLog.new(),
  Stdout, Console = FakeStdout.new()

test "a difference is shown where it arises and at the end, and the run fails" {
  source = faults.misnormalizes_once("A", "b")  // The tree now files "A" under the wrong key.
  expect run_module(source, "add 1 A\n") == 1
  expect Stdout.out == """
    line 1: "a" differs
           old module  score  prefix tree  score
    !  1.  A [1]           0  (none)           -
    line 1: "b" differs
           old module  score  prefix tree  score
    !  1.  (none)          -  A [1]            0
    end: "A" differs
           old module  score  prefix tree  score
    !  1.  A [1]           0  (none)           -
    end: "a" differs
           old module  score  prefix tree  score
    !  1.  A [1]           0  (none)           -
    end: "b" differs
           old module  score  prefix tree  score
    !  1.  (none)          -  A [1]            0
    1 event, 7 lookups compared, 5 differences

    """
}

test "the end is compared whatever the scope" {
  expect run_module(faults.misnormalizes_once("A", "b"), "add 1 A\n", ["--compare", "end"]) == 1
  expect Stdout.out.starts_with("end: \"A\" differs\n")
  expect Stdout.out.contains("end: \"a\" differs\n")
  expect Stdout.out.contains("end: \"b\" differs\n")
}

test "the end also compares a name as it's written, and its later words" {
  (name, lookups) = each(("Résumé", 15), ("Annual Report", 28))
  expect run("add 1 {name}\n") == 0
  expect Stdout.out == "1 event, {lookups} lookups compared, no differences\n"
}

test "the end counts a text once, however many names give it" {
  history = "add 1 tax rent 26\nadd 2 Rents\nadd 3 Rents\nalias 3 RENTS\nalias 2 tax rent 26\n"
  expect run(history, ["--compare", "end"]) == 0
  expect Stdout.out == "5 events, 18 lookups compared, no differences\n"
}

test "texts that look alike are two if their code points differ" {
  expect run("add 1 é\nadd 2 e\u{301}\n", ["--compare", "end"]) == 0
  expect Stdout.out == "2 events, 4 lookups compared, no differences\n"
}

test "the end compares names that are gone, but not one that only unalias gave" {
  history = "add 1 A-b\nrename 1 C d\nalias 1 É f\nunalias 1 E F\nunalias 1 X y\ndelete 1\n"
  expect run(history, ["--compare", "everything"]) == 0
  expect Stdout.out == "6 events, 49 lookups compared, no differences\n"
}

test "a difference in typed text alone fails the run" {
  source = faults.gives_nothing_once()
  expect run_module(source, "add 1 A\ntype a\n", ["--compare", "end"]) == 1
  expect Stdout.out == """
    line 2: "a" differs
           old module  score  prefix tree  score
    !  1.  (none)          -  A [1]            0
    1 event, 4 lookups compared, 1 difference

    """
}
