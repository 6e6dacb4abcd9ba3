// Runs that load a module by `--module`.
import system { FakeDisk, FakeEnv, FakeLog, FakeStdout }
import ../faults
import ../main { run, run_module }

with Env = FakeEnv.new(),
  Fs, Disk = FakeDisk.new(),
  Log = FakeLog.new(),
  Stdout, Console = FakeStdout.new()

test "a module of my own takes the built-in one's place, and both sides normalize by it" {
  source = each("", "\u{feff}") + faults.rounds_up_and_folds_polish_l()
  history = "add 1 Łódź\npick 1\ntype lo\nage\nage\nage\ntype lo\ndelete 1\n"
  expect run_module(source, history, ["--compare", "end"]) == 1
  expect Stdout.out == """
    line 3: "lo" suggests
      1.  Łódź [1]  100
    line 7: "lo" differs
           old module  score  prefix tree  score
    !  1.  Łódź [1]       13  Łódź [1]        12
    6 events, 8 lookups compared, 1 difference

    """
}

test "a module is loaded as an import would load it" {
  // With these annotations, dataclass looks its module up in sys.modules.
  start = """
    from __future__ import annotations
    import dataclasses
    @dataclasses.dataclass
    class Point:
        x: int
    assert __name__ == "autocomplete" and __file__

    """
  expect run_module(start + faults.patched([]), "add 1 A\n") == 0
}

test "a module that's missing or isn't UTF-8 is named" {
  Fs.files["latin.py"] = ['#', 0xe9]
  name = each("missing.py", "latin.py")
  expect run("type a\n", ["--module", name]) == 2 and Stdout.out == ""
  expect Log.lines.size == 1 and Log.lines[0].contains(name)
}
