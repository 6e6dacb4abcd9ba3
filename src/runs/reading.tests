// How a run reads its history, and which lines it refuses.
import system { FakeDisk, FakeEnv, FakeLog, FakeStdout }
import ../main { run }

with Env = FakeEnv.new(),
  Fs, Disk = FakeDisk.new(),
  Log = FakeLog.new(),
  Stdout, Console = FakeStdout.new()

const too_long = "the name is too long: the limit is 500 code points, once it's normalized"

test "an empty history has no differences" {
  expect run("") == 0 and Stdout.out == "0 events, 1 lookup compared, no differences\n"
}

test "a byte-order mark, CR LF and an unended last line lose no event" {
  expect run("\u{feff}add 1 A\r\npick 1\r\nage", ["--compare", "end"]) == 0
  expect Stdout.out == "3 events, 3 lookups compared, no differences\n"
}

test "a history whose lines end in CR alone isn't taken for one long comment" {
  expect run("# Monday\radd 1 A\rpick 1\r") == 2 and Stdout.out == ""
  expect Log.lines == ["suggest-check: line 1: lines have to end with LF or CR LF"]
}

test "whatever breaks its lines, a history is played in full or refused" {
  // These are all of Unicode's line breaks, after each kind of line that ends in free text.
  ending = each("\n", "\r\n", "\r", "\u{b}", "\u{c}", "\u{85}", "\u{2028}", "\u{2029}")
  line = each("# B", "type B", "add 2 B", "rename 1 B", "alias 1 B", "unalias 1 B")
  code = run("add 1 A\n{line}{ending}pick 1\ntype\n")
  if ending.ends_with("\n") {
    expect code == 0 and Stdout.out.contains("[1]  100\n")
  } else {
    expect code == 2 and Stdout.out == ""
  }
}

test "a mistake in the history stops the run, with no verdict" {
  expect run("add 1 A\n\npick 2\ntype a\n") == 2 and Stdout.out == ""
  expect Log.lines == ["suggest-check: line 3: no entry has this id"]
}

test "a name that's too long stops the run at its line" {
  name = "{"a".repeat(250)} {"b".repeat(250)}"
  expect run("add 1 Rent\npick 1\ntype re\nrename 1 {name}\ntype a\n") == 2
  expect Stdout.out == "line 3: \"re\" suggests\n  1.  Rent [1]  100\n"
  expect Log.lines == ["suggest-check: line 4: {too_long}"]
}

test "a name can grow too long as it's normalized" {
  expect run("add 1 Office\nalias 1 {"ﬃ".repeat(167)}\n") == 2 and Stdout.out == ""
  expect Log.lines == ["suggest-check: line 2: {too_long}"]
}

test "there's no limit on a name as it's written, on unalias or on typed text" {
  typed = "b".repeat(501)
  history = "add 1 {"Я'".repeat(500)}\nunalias 1 {"b".repeat(600)}\ntype {typed}\n"
  expect run(history, ["--compare", "end"]) == 0
  expect Stdout.out == """
    line 3: "{typed}" suggests nothing
    2 events, 503 lookups compared, no differences

    """
}
