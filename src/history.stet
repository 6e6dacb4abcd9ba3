// The lines of a history file.

// In code points, once it's normalized.
pub const max_name_length = 500

// Something that happens to one entry.
pub type Change =
  | add(name: Text)
  | pick
  | rename(name: Text)
  | alias(name: Text)
  | unalias(name: Text)
  | hide
  | show
  | delete

pub type Event = change(id: Text, change: Change) | age
pub type Line = event(Event) | typed(Text) | blank

pub table Problem | message: LogLine {
  not_utf8        | "the line isn't UTF-8"
  line_break      | "lines have to end with LF or CR LF"
  unknown_verb    | "expected add, pick, rename, alias, unalias, hide, show, delete, age or type"
  no_id           | "expected an id"
  no_name         | "expected a name after the id"
  extra_text      | "there's unexpected text at the end of the line"
  unknown_id      | "no entry has this id"
  id_in_use       | "an entry already has this id"
  name_too_long   | "the name is too long: the limit is {max_name_length} code points, once it's normalized"
}

const spaces = ascii_set(" \t")

// The reader doesn't end a line at these, so what follows one would be lost in a name or a comment.
const other_line_breaks: List<Text> = ["\r", "\u{b}", "\u{c}", "\u{85}", "\u{2028}", "\u{2029}"]

pub fn parse_line(bytes: [u8]) -> Line {
  text = bytes.trim().utf8() else fail Problem.not_utf8
  if other_line_breaks.any(ending => text.contains(ending)) { fail Problem.line_break }

  (verb, rest) = first_word(text)
  if verb.is_empty() or verb.starts_with("#") { return :blank }
  if verb == "type" { return :typed(rest) }
  if verb == "age" {
    return :event(if rest.is_empty() { :age } else { fail Problem.extra_text })
  }

  (id, name) = first_word(rest)
  change: Change = match verb {
    "add" => :add(name)
    "pick" => :pick
    "rename" => :rename(name)
    "alias" => :alias(name)
    "unalias" => :unalias(name)
    "hide" => :hide
    "show" => :show
    "delete" => :delete
    else => fail Problem.unknown_verb
  }

  takes_name = change is :add(_) | :rename(_) | :alias(_) | :unalias(_)
  if id.is_empty() { fail Problem.no_id }
  if takes_name and name.is_empty() { fail Problem.no_name }
  if not takes_name and not name.is_empty() { fail Problem.extra_text }
  :event(:change(id, change))
}

fn first_word(text: Str) -> (Str, Str) {
  end = text.find_in(spaces) else text.size
  (text[..end], text[end..].trim())
}
