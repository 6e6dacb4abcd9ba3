// Runs the real main, with the real Python module, on a simulated machine. The tests in runs/ share
// these helpers, and have a file for each topic.
import system { FakeDisk, FakeEnv, FakeLog, FakeStdout }

with Env = FakeEnv.new(),
  Fs, Disk = FakeDisk.new(),
  Log = FakeLog.new(),
  Stdout, Console = FakeStdout.new()

pub fn run(history: [u8], options: List<Text> = []) -> u8 {
  Fs.files["history"] = copy history
  Env.arguments = options + ["history"]
  main()
}

pub fn run_module(source: [u8], history: [u8], options: List<Text> = []) -> u8 {
  Fs.files["live.py"] = copy source
  run(history, ["--module", "live.py"] + options)
}

// A module that rounds up gives Rent 13 after this history, and `rent_table` is the table for that.
pub const rent = "add 1 Rent\npick 1\nage\nage\nage\n"

pub const rent_table =
  "       old module  score  prefix tree  score\n!  1.  Rent [1]       13  Rent [1]        12"

// One of the eight lines that a generated history is made from.
pub type Choice = Int where 0 <= it < 8

test "typed lines show the suggestions as they change" {
  history = """
    # Three entries compete for two places.
    add 1 Ra
    add 2 Rb
    add 3 Rc
    pick 3

    type R
    hide 3
    type r
    """
  expect run(history, ["--top", "2"]) == 0
  expect Stdout.out == """
    line 7: "R" suggests
      1.  Rc [3]  100
      2.  Ra [1]    0
    line 9: "r" suggests
      1.  Ra [1]  0
      2.  Rb [2]  0
    5 events, 25 lookups compared, no differences

    """
}

test "a wrong option is refused" {
  expect run("", each(["--top", "0"], ["--compare", "some"])) == 2 and Stdout.out == ""
}
