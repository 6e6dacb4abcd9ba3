// These run the real main, with the real Python module, on a simulated machine.
import system { FakeDisk, FakeEnv, FakeLog, FakeStdout }
import ./comparison { Scope }
import ./faults
import ./history

with Env = FakeEnv.new(),
  Fs, Disk = FakeDisk.new(),
  Log = FakeLog.new(),
  Stdout, Console = FakeStdout.new()

fn run(history: [u8], options: List<Text> = []) -> u8 {
  Fs.files["history"] = copy history
  Env.arguments = options + ["history"]
  main()
}

test "typed lines show the suggestions as they change" {
  history = """
    # Three entries compete for two places.
    add 1 Ra
    add 2 Rb
    add 3 Rc
    pick 3

    type R
    hide 3
    type r
    """
  expect run(history, ["--top", "2"]) == 0
  expect Stdout.out == """
    line 7: "R" suggests
      1.  Rc [3]  100
      2.  Ra [1]    0
    line 9: "r" suggests
      1.  Ra [1]  0
      2.  Rb [2]  0
    5 events, 25 lookups compared, no differences

    """
}

test "a difference is shown where it arises and at the end, and the run fails" {
  source = faults.misnormalizes_once("A", "b")  // The tree now files "A" under the wrong key.
  expect run_module(source, "add 1 A\n") == 1
  expect Stdout.out == """
    line 1: "a" differs
           old module  score  prefix tree  score
    !  1.  A [1]           0  (none)           -
    line 1: "b" differs
           old module  score  prefix tree  score
    !  1.  (none)          -  A [1]            0
    end: "A" differs
           old module  score  prefix tree  score
    !  1.  A [1]           0  (none)           -
    end: "a" differs
           old module  score  prefix tree  score
    !  1.  A [1]           0  (none)           -
    end: "b" differs
           old module  score  prefix tree  score
    !  1.  (none)          -  A [1]            0
    1 event, 7 lookups compared, 5 differences

    """
}

test "the end is compared whatever the scope" {
  expect run_module(faults.misnormalizes_once("A", "b"), "add 1 A\n", ["--compare", "end"]) == 1
  expect Stdout.out.starts_with("end: \"A\" differs\n")
  expect Stdout.out.contains("end: \"a\" differs\n")
  expect Stdout.out.contains("end: \"b\" differs\n")
}

test "the end also compares a name as it's written, and its later words" {
  (name, lookups) = each(("Résumé", 15), ("Annual Report", 28))
  expect run("add 1 {name}\n") == 0
  expect Stdout.out == "1 event, {lookups} lookups compared, no differences\n"
}

test "the end counts a text once, however many names give it" {
  history = "add 1 tax rent 26\nadd 2 Rents\nadd 3 Rents\nalias 3 RENTS\nalias 2 tax rent 26\n"
  expect run(history, ["--compare", "end"]) == 0
  expect Stdout.out == "5 events, 18 lookups compared, no differences\n"
}

test "texts that look alike are two if their code points differ" {
  expect run("add 1 é\nadd 2 e\u{301}\n", ["--compare", "end"]) == 0
  expect Stdout.out == "2 events, 4 lookups compared, no differences\n"
}

test "the end compares names that are gone, but not one that only unalias gave" {
  history = "add 1 A-b\nrename 1 C d\nalias 1 É f\nunalias 1 E F\nunalias 1 X y\ndelete 1\n"
  expect run(history, ["--compare", "everything"]) == 0
  expect Stdout.out == "6 events, 49 lookups compared, no differences\n"
}

test "a difference in typed text alone fails the run" {
  source = faults.gives_nothing_once()
  expect run_module(source, "add 1 A\ntype a\n", ["--compare", "end"]) == 1
  expect Stdout.out == """
    line 2: "a" differs
           old module  score  prefix tree  score
    !  1.  (none)          -  A [1]            0
    1 event, 4 lookups compared, 1 difference

    """
}

test "a byte-order mark, CR LF and an unended last line lose no event" {
  expect run("\u{feff}add 1 A\r\npick 1\r\nage", ["--compare", "end"]) == 0
  expect Stdout.out == "3 events, 3 lookups compared, no differences\n"
}

test "a history whose lines end in CR alone isn't taken for one long comment" {
  expect run("# Monday\radd 1 A\rpick 1\r") == 2 and Stdout.out == ""
  expect Log.lines == ["suggest-check: line 1: lines have to end with LF or CR LF"]
}

test "whatever breaks its lines, a history is played in full or refused" {
  // These are all of Unicode's line breaks, after each kind of line that ends in free text.
  ending = each("\n", "\r\n", "\r", "\u{b}", "\u{c}", "\u{85}", "\u{2028}", "\u{2029}")
  line = each("# B", "type B", "add 2 B", "rename 1 B", "alias 1 B", "unalias 1 B")
  code = run("add 1 A\n{line}{ending}pick 1\ntype\n")
  if ending.ends_with("\n") {
    expect code == 0 and Stdout.out.contains("[1]  100\n")
  } else {
    expect code == 2 and Stdout.out == ""
  }
}

test "an empty history has no differences" {
  expect run("") == 0 and Stdout.out == "0 events, 1 lookup compared, no differences\n"
}

test "a mistake in the history stops the run, with no verdict" {
  expect run("add 1 A\n\npick 2\ntype a\n") == 2 and Stdout.out == ""
  expect Log.lines == ["suggest-check: line 3: no entry has this id"]
}

const too_long = "the name is too long: the limit is 500 code points, once it's normalized"

test "a name that's too long stops the run at its line" {
  name = "{"a".repeat(250)} {"b".repeat(250)}"
  expect run("add 1 Rent\npick 1\ntype re\nrename 1 {name}\ntype a\n") == 2
  expect Stdout.out == "line 3: \"re\" suggests\n  1.  Rent [1]  100\n"
  expect Log.lines == ["suggest-check: line 4: {too_long}"]
}

test "a name can grow too long as it's normalized" {
  expect run("add 1 Office\nalias 1 {"ﬃ".repeat(167)}\n") == 2 and Stdout.out == ""
  expect Log.lines == ["suggest-check: line 2: {too_long}"]
}

test "there's no limit on a name as it's written, on unalias or on typed text" {
  typed = "b".repeat(501)
  history = "add 1 {"Я'".repeat(500)}\nunalias 1 {"b".repeat(600)}\ntype {typed}\n"
  expect run(history, ["--compare", "end"]) == 0
  expect Stdout.out == """
    line 3: "{typed}" suggests nothing
    2 events, 503 lookups compared, no differences

    """
}

test "a wrong option is refused" {
  expect run("", each(["--top", "0"], ["--compare", "some"])) == 2 and Stdout.out == ""
}

test "an exception in Python isn't taken for agreement" {
  source = faults.fails_to_normalize()
  expect run_module(source, "add 1 A\n") == 3 and Stdout.out == ""
  expect Log.lines == [`suggest-check: line 1: the old module failed: "KeyError: 'A'"`]
}

test "a difference that's found just before an exception in Python is still shown" {
  (scope, place) = each(("changed", "line 1"), ("end", "end"))
  source = faults.fails_unless_empty()
  expect run_module(source, "add 1 A\n", ["--compare", scope]) == 3
  expect Log.lines == ["suggest-check: {place}: the old module failed: \"KeyError: 'a'\""]
  expect Stdout.out == """
    {place}: "" differs
           old module  score  prefix tree  score
    !  1.  (none)          -  A [1]            0

    """
}

fn run_module(source: [u8], history: [u8], options: List<Text> = []) -> u8 {
  Fs.files["live.py"] = copy source
  run(history, ["--module", "live.py"] + options)
}

test "a module of my own takes the built-in one's place, and both sides normalize by it" {
  source = each("", "\u{feff}") + faults.rounds_up_and_folds_polish_l()
  history = "add 1 Łódź\npick 1\ntype lo\nage\nage\nage\ntype lo\ndelete 1\n"
  expect run_module(source, history, ["--compare", "end"]) == 1
  expect Stdout.out == """
    line 3: "lo" suggests
      1.  Łódź [1]  100
    line 7: "lo" differs
           old module  score  prefix tree  score
    !  1.  Łódź [1]       13  Łódź [1]        12
    6 events, 8 lookups compared, 1 difference

    """
}

test "a module is loaded as an import would load it" {
  // With these annotations, dataclass looks its module up in sys.modules.
  start = """
    from __future__ import annotations
    import dataclasses
    @dataclasses.dataclass
    class Point:
        x: int
    assert __name__ == "autocomplete" and __file__

    """
  expect run_module(start + faults.patched([]), "add 1 A\n") == 0
}

test "a module that's missing or isn't UTF-8 is named" {
  Fs.files["latin.py"] = ['#', 0xe9]
  name = each("missing.py", "latin.py")
  expect run("type a\n", ["--module", name]) == 2 and Stdout.out == ""
  expect Log.lines.size == 1 and Log.lines[0].contains(name)
}

test "a module that can't be loaded fails at the start" {
  source = each("def normalize(text:\n", "", "\u{0}", "import nothing", "raise SystemExit(0)")
  expect run_module(source, "add 1 Rent\n") == 3 and Stdout.out == ""
  expect Log.lines[0].starts_with("suggest-check: start: the old module failed")
}

test "--shrink prints my own lines, and a wrong one after the difference doesn't matter" {
  history = "# Monday\nadd rep Annual Report\n  add ren  Rent  \nalias rep Report\npick ren\n"
    + "type re\n\nage\npick rep\nhide rep\nage\nshow rep\nage\npick nobody\n"
  expect run_module(faults.rounds_up(), history, ["--shrink"]) == 1 and Log.lines == []
  expect Stdout.out == """
    add ren  Rent
    pick ren
    age
    age
    age
    type
    # line 6: "" differs
    #        old module  score  prefix tree  score
    # !  1.  Rent [ren]     13  Rent [ren]      12
    # first seen at line 13

    """
}

test "trials have the same --top" {
  history = "add a Zoo\nalias a Animals\ndelete a\nadd a Rent\nadd b Review\nalias b Audit\n"
    + "hide a\nshow a\n"
  expect run_module(faults.hides_too_late(), history, ["--shrink", "--top", "1"]) == 1
  expect Stdout.out == """
    add a Rent
    add b Review
    hide a
    type
    # line 4: "" differs
    #        old module  score  prefix tree  score
    # !  1.  (none)          -  Review [b]       0
    # first seen at line 7

    """
}

test "a difference at the end is cut down, even if it's kept in a global" {
  history = "add 1 Rent\nadd 2 Budget\nhide 1\npick 2\ndelete 1\nage\nadd 1 Review\npick 1\n"
  expect run_module(faults.hides_ids(), history, ["--shrink", "--compare", "end"]) == 1
  expect Stdout.out == """
    add 1 Rent
    hide 1
    delete 1
    add 1 Review
    type
    # line 5: "" differs
    #        old module  score  prefix tree  score
    # !  1.  (none)          -  Review [1]       0
    # first seen at end

    """
}

test "a type line of mine is kept if the module remembers it" {
  history = "add 1 Rent\nadd 2 Budget\ntype RE\ntype b\npick 2\nhide 1\ntype   Ré\nshow 1\n"
  expect run_module(faults.remembers_answers(), history, ["--shrink", "--compare", "end"]) == 1
  expect Stdout.out == """
    add 1 Rent
    type RE
    hide 1
    type Ré
    # line 4: "Ré" differs
    #        old module  score  prefix tree  score
    # !  1.  Rent [1]        0  (none)           -
    # first seen at line 7

    """
}

test "a difference that needs one of the command's own lookups is shown uncut" {
  history = "add 1 Rent\npick 1\nhide 1\nshow 1\n"
  expect run_module(faults.remembers_answers(), history, ["--shrink"]) == 1
  expect Log.lines.size == 1 and Log.lines[0].contains("can't be reproduced")
  expect Stdout.out == """
    line 3: "" differs
           old module  score  prefix tree  score
    !  1.  Rent [1]      100  (none)           -

    """
}

test "with no difference, --shrink prints just the summary" {
  expect run("add 1 Rent\npick 1\ntype re\nage\n", ["--shrink"]) == 0
  expect Stdout.out == "3 events, 22 lookups compared, no differences\n"
}

test "--shrink reports an error that comes before any difference" {
  (line, code) = each(("pick 2", 2), ("show 1", 3))
  history = "add 1 A\ntype a\n{line}\npick 1\nage\nage\nage\n"
  expect run_module(faults.rounds_up_and_lacks_show(), history, ["--shrink"]) == code
  expect Stdout.out == "" and Log.lines[0].starts_with("suggest-check: line 3: ")
}

test "--shrink makes no lookup after the first that differs" {
  source = faults.fails_unless_empty()
  expect run_module(source, "add 1 A\n", ["--shrink", "--compare", each(Scope.all).name]) == 1
  expect Stdout.out.starts_with("add 1 A\ntype\n# line 2: ") and Log.lines == []
  expect scanner.looked_up().all(typed => typed == "")
}

test "the type line that differs isn't played twice in a trial" {
  source = faults.makes_up_entry_once()
  expect run_module(source, "type a\n", ["--shrink"]) == 1
  expect Stdout.out.starts_with("type a\n# line 1: \"a\" differs\n")
}

test "a kept line loses only what a run would ignore" {
  history = "\u{feff}\tadd\t1 A\u{1b}B\u{a0} \r\npick 1\r\nage\r\nage\r\nage"
  expect run_module(faults.rounds_up(), history, ["--shrink"]) == 1
  expect Stdout.out.starts_with("add\t1 A\u{1b}B\u{a0}\npick 1\nage\nage\nage\ntype\n# ")
}

test "whatever name the module makes up, its report stays in comments" {
  source = faults.makes_up_entry(`a\nb\rc\vd\fe\x85f\u2028g\u2029h`)
  expect run_module(source, "", ["--shrink"]) == 1
  for line in Stdout.out.lines()[1..] { expect history.parse_line(line) == :blank }
}

type Choice = Int where 0 <= it < 8

test "a run passes with --shrink exactly when it does without, and stops at its first report" (
  scope: Scope,
  choices: [Choice; 6],
) {
  set_time_limit(120s)
  source = each(faults.rounds_up(), faults.hides_ids(), faults.remembers_answers())
  lines = ["pick 1", "age", "age", "hide 1", "show 1", "type a", "delete 1\nadd 1 B", "add 2 A"]
  history = "add 1 A\npick 1\n" + choices.map(choice => lines[choice]).join("\n")
  code = run_module(source, history, ["--compare", scope.name])
  whole = replace(edit Stdout.out, []).utf8_lossy()
  shrunk_code = run_module(source, history, ["--compare", scope.name, "--shrink"])
  shrunk = Stdout.out.utf8_lossy()
  expect (shrunk_code == 0) == (code == 0)

  heading = whole.lines().first_where(line => line.ends_with(" differs")) else {
    expect shrunk_code == code
    expect shrunk.lines() == whole.lines().filter(line => line.ends_with("no differences"))
    return
  }

  (place, some(rest)) = heading.cut(':') else panic("a report starts with its place")
  is_cut_down = shrunk.contains(rest) and shrunk.ends_with("# first seen at {place}\n")
  expect shrunk_code == 1 and (is_cut_down or shrunk.starts_with(heading))
}

const rent = "add 1 Rent\npick 1\nage\nage\nage\n"

const rent_table =
  "       old module  score  prefix tree  score\n!  1.  Rent [1]       13  Rent [1]        12"

// What `--shrink` prints if the difference in Rent's score needs every line.
fn uncut(history: Str) -> Text {
  size = history.lines().size
  comments = "line {size + 1}: \"\" differs\n{rent_table}\nfirst seen at line {size}"
  "{history}type\n" + comments.lines().map(line => "# {line}\n").join("")
}

test "--shrink is right about a module that uses decimal, wraps its output or patches a library" {
  source = each(
    faults.rounds_up_by_decimal(),
    faults.rounds_up_and_wraps_output(),
    faults.rounds_up_by_patching_counter(),
  )
  expect run_module(source, rent, ["--shrink"]) == 1 and Log.lines == []
  expect Stdout.out == uncut(rent)
}

test "--shrink keeps the line that changes how a library rounds" {
  source = faults.rounds_up_after_hide()
  history = "add 1 Rent\nadd 2 Bus\nhide 2\npick 1\nage\nage\nage\n"
  expect run_module(source, history, ["--shrink"]) == 1 and Log.lines == []
  expect Stdout.out == uncut(history)
}

test "an exception whose own message is faulty stops the run as any other does" {
  source = faults.rounds_up_and_fails_badly_on("rent")
  expect run_module(source, rent, ["--compare", "end"]) == 3
  expect Log.lines
    == [`suggest-check: end: the old module failed: "NoIndex, whose own message is faulty"`]
  reports = ["", "Rent", "r", "re", "ren"].map(text => "end: \"{text}\" differs\n{rent_table}\n")
  expect Stdout.out == reports.join("")
}

test "--brief names the longer prefixes under one table, and each place starts afresh" {
  expect run_module(faults.rounds_up(), rent, ["--brief"]) == 1
  expect Stdout.out == """
    line 5: "" differs
    {rent_table}
      also "r", "re", "ren", "rent"
    end: "" differs
    {rent_table}
      also "Rent", "r", "re", "ren", "rent"
    5 events, 31 lookups compared, 11 differences

    """
}

test "--brief reports each text that starts with no reported one" {
  history = "add b Budget\nadd r Rent\nadd t Tax\npick b\npick b\npick r\npick t\nage\nage\nage\n"
  expect run_module(faults.rounds_up(), history, ["--brief", "--top", "1", "--compare", "end"]) == 1
  expect Stdout.out == """
    end: "Rent" differs
           old module  score  prefix tree  score
    !  1.  Rent [r]       13  Rent [r]        12
    end: "Tax" differs
           old module  score  prefix tree  score
    !  1.  Tax [t]        13  Tax [t]         12
    end: "r" differs
           old module  score  prefix tree  score
    !  1.  Rent [r]       13  Rent [r]        12
      also "re", "ren", "rent"
    end: "t" differs
           old module  score  prefix tree  score
    !  1.  Tax [t]        13  Tax [t]         12
      also "ta", "tax"
    10 events, 17 lookups compared, 9 differences

    """
}

test "--brief shows a name that's stale and one that's missing" {
  expect run_module(faults.keeps_old_key(), "add 1 Rent\nrename 1 Review\n", ["--brief"]) == 1
  expect Stdout.out == """
    line 2: "ren" differs
           old module  score  prefix tree  score
    !  1.  Review [1]      0  (none)           -
      also "rent"
    line 2: "rev" differs
           old module  score  prefix tree  score
    !  1.  (none)          -  Review [1]       0
      also "revi", "revie", "review"
    end: "Rent" differs
           old module  score  prefix tree  score
    !  1.  Review [1]      0  (none)           -
    end: "Review" differs
           old module  score  prefix tree  score
    !  1.  (none)          -  Review [1]       0
    end: "ren" differs
           old module  score  prefix tree  score
    !  1.  Review [1]      0  (none)           -
      also "rent"
    end: "rev" differs
           old module  score  prefix tree  score
    !  1.  (none)          -  Review [1]       0
      also "revi", "revie", "review"
    2 events, 25 lookups compared, 14 differences

    """
}

test "--brief doesn't hide one wrong score under the table of another" {
  history = "add 2 Bus\npick 2\npick 2\npick 2\n{rent}"
  expect run_module(faults.rounds_up(), history, ["--brief", "--top", "1", "--compare", "end"]) == 1
  expect Stdout.out == """
    end: "" differs
           old module  score  prefix tree  score
    !  1.  Bus [2]        38  Bus [2]         37
      also "Bus", "b", "bu", "bus"
    end: "Rent" differs
    {rent_table}
    end: "r" differs
    {rent_table}
      also "re", "ren", "rent"
    9 events, 10 lookups compared, 10 differences

    """
}

test "--brief leaves type lines as they are" {
  history = "{rent}type r\ntype re\ntype x\n"
  expect run_module(faults.rounds_up(), history, ["--brief", "--compare", "end"]) == 1
  expect Stdout.out == """
    line 6: "r" differs
    {rent_table}
    line 7: "re" differs
    {rent_table}
    line 8: "x" suggests nothing
    end: "" differs
    {rent_table}
      also "Rent", "r", "re", "ren", "rent"
    5 events, 9 lookups compared, 8 differences

    """
}

test "--brief changes nothing in a run that passes" {
  expect run("add 1 Rent\nadd 2 Review\npick 2\ntype re\n", ["--brief"]) == 0
  expect Stdout.out == """
    line 4: "re" suggests
      1.  Review [2]  100
      2.  Rent [1]      0
    3 events, 31 lookups compared, no differences

    """
}

test "--brief prints what was found before a mistake" {
  expect run_module(faults.rounds_up(), "{rent}pick 2\n", ["--brief"]) == 2
  expect Log.lines == ["suggest-check: line 6: no entry has this id"]
  expect Stdout.out == """
    line 5: "" differs
    {rent_table}
      also "r", "re", "ren", "rent"

    """
}

test "--brief prints what was found before an exception at the same place" {
  source = faults.rounds_up_and_fails_on("ren")
  expect run_module(source, rent, ["--brief", "--compare", "end"]) == 3
  expect Log.lines[0].starts_with("suggest-check: end: the old module failed")
  expect Stdout.out == """
    end: "" differs
    {rent_table}
      also "Rent", "r", "re"

    """
}

test "--brief changes nothing with --shrink" {
  expect run_module(faults.rounds_up(), rent, ["--brief", "--shrink"]) == 1
  expect Stdout.out == """
    add 1 Rent
    pick 1
    age
    age
    age
    type
    # line 6: "" differs
    #        old module  score  prefix tree  score
    # !  1.  Rent [1]       13  Rent [1]        12
    # first seen at line 5

    """
}

// A report as it's printed, with the quoted texts that it names. The summary is one with no text.
data Printed { place: Text, texts: List<Text>, rows: List<Text> }

fn take_reports() -> List<Printed> {
  output = replace(edit Stdout.out, []).utf8_lossy()
  var reports = List<Printed>()
  for line in output.lines() {
    if line.strip_prefix("  also ") is some(rest) {
      for text in rest.split_text(", ") { reports[reports.size - 1].texts.push(text) }
    } else if line.starts_with(" ") or line.starts_with("!") {
      reports[reports.size - 1].rows.push(line)
    } else if line.strip_suffix(" differs") is some(heading)
        and heading.cut_text(": ") is (place, some(text)) {
      reports.push(Printed { place, texts: [text], rows: [] })
    } else {
      reports.push(Printed { place: line, texts: [], rows: [] })
    }
  }

  reports
}

// What the reports would be if each text had its own, in an order that doesn't depend on theirs.
fn unfolded(reports: [Printed]) -> List<(Text, Text, List<Text>)> {
  reports.flat_map(one => one.texts.map(text => (one.place, text, one.rows))).sorted()
}

test "--brief names each difference once, under its own table, and changes nothing else" (
  scope: Scope,
  choices: [Choice; 6],
) {
  set_time_limit(120s)
  source = each(faults.rounds_up(), faults.keeps_old_key(), faults.remembers_answers())
  lines = ["pick 2", "age", "age", "hide 1", "rename 2 Ba", "type a", "alias 1 B", "add 3 A b"]
  history = "add 1 Ab\nadd 2 Aa\npick 1\nage\n" + choices.map(choice => lines[choice]).join("\n")
  options: List<Text> = ["--compare", scope.name, "--top", "2"]
  code = run_module(source, history, options)
  full = take_reports()
  expect run_module(source, history, options + ["--brief"]) == code
  short = take_reports()
  expect unfolded(short) == unfolded(full)
  expect short.filter(one => one.texts.is_empty()) == full.filter(one => one.texts.is_empty())
}
