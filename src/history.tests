expect parse_line("add q1 Café  Report") == :event(:change("q1", :add("Café  Report")))
expect parse_line("  rename\tq1 \t #1 Report ") == :event(:change("q1", :rename("#1 Report")))
expect parse_line("alias q1 Figures") == :event(:change("q1", :alias("Figures")))
expect parse_line("unalias q1 Figures") == :event(:change("q1", :unalias("Figures")))
expect parse_line("pick q1") == :event(:change("q1", :pick))
expect parse_line("hide q1") == :event(:change("q1", :hide))
expect parse_line("show q1") == :event(:change("q1", :show))
expect parse_line("delete q1") == :event(:change("q1", :delete))
expect parse_line(each("age", "age\r", "\u{c}age")) == :event(:age)
expect parse_line("type annual re") == :typed("annual re")
expect parse_line("type") == :typed("")
expect parse_line(each("", " \t", "# Monday", "#pick q1")) == :blank

expect parse_line([0xff]) fails :not_utf8
expect parse_line(each("choose q1", "Pick q1", "choose")) fails :unknown_verb
expect parse_line(each("pick", "add")) fails :no_id
expect parse_line(each("add q1", "rename q1 ", "alias q1", "unalias q1")) fails :no_name
expect parse_line(each("pick q1 q2", "age 3", "hide q1 # why")) fails :extra_text

test "no line makes the parser panic" (verb: Bool, rest: Text) {
  _ = parse_line(if verb { "add {rest}" } else { rest }) catch _ {}
}
