// A slow, plain version of the rules in README.md and NOTES.md, for tests to judge both sides by.
// It shares no logic with either, not even the normalization, so keep it that way.
import ./history { Event, Problem }
import ./old_module { Row }

// The only names that the model knows, each with its normalized form.
pub const spellings: List<(Text, Text)> = [
  ("a", "a"),
  ("A", "a"),
  ("ab", "ab"),
  ("Áb", "ab"),
  ("a b", "a b"),
  ("a-c", "a c"),
  ("abc", "abc"),
  ("b", "b"),
  ("ß", "ss"),
  ("ss", "ss"),
  ("я", "я"),
  ("?", ""),
]

// Text that's typed but is nobody's name.
pub const other_spellings: List<(Text, Text)> = [
  ("", ""),
  ("a ", "a"),
  ("A'B", "ab"),
  ("S", "s"),
  ("c", "c"),
  ("abcd", "abcd"),
]

fn normalized(text: Str) -> Text {
  for (written, key) in spellings + other_spellings {
    if written == text { return key }
  }

  panic("the model only knows the listed spellings")
}

data Item { id: Text, name: Text, aliases: List<Text> = [], score: Int = 0, is_shown: Bool = true }

pub type Model { items: List<Item>, given_names: List<Text> = [] }

pub fn Model.new() -> Model { Model { items: [] } }

// Returns the reason if the event is refused.
pub fn Model.apply(edit self, event: Event) -> Problem? {
  :change(id, change) = event else {
    for edit item in @items { item.score = item.score.floor_div(2) }
    return none
  }

  at = @items.find_where(item => item.id == id) else {
    :add(name) = change else return :unknown_id
    @items.push(Item { id, name })
    @given_names.push(name)
    return none
  }

  match change {
    :add(_) => return :id_in_use
    :pick => @items[at].score += 100
    :rename(name) => @items[at].name = name
    :alias(name) => @items[at].aliases.push(name)
    :unalias(name) => @items[at].aliases.retain(alias => normalized(alias) != normalized(name))
    :hide => @items[at].is_shown = false
    :show => @items[at].is_shown = true
    :delete => _ = @items.remove(at)
  }

  if change is :rename(name) | :alias(name) { @given_names.push(name) }
  none
}

pub fn Model.suggest(self, typed: Str, limit: Int) -> List<Row> {
  prefix = normalized(typed)
  matching = @items.filter(item => {
    item.is_shown and (item.aliases + [item.name]).any(name => normalized(name).starts_with(prefix))
  })

  ranked = matching.sorted_by(item => (-item.score, normalized(item.name), item.name, item.id))
  ranked.first_items(limit).map(item => Row { id: item.id, name: item.name, score: item.score })
}

// What has to be compared if the history ends now, in code point order.
pub fn Model.final_texts(self) -> List<Text> {
  var texts: List<Text> = [""]
  for name in @given_names {
    texts.push_unique(name)
    var prefix = "", word = ""
    for char in "{normalized(name)} ".chars {
      prefix.push_char(char)
      if char == ' ' {
        texts.push_unique(word)  // The first word is a prefix anyway.
        word.clear()
      } else {
        texts.push_unique(prefix)
        word.push_char(char)
      }
    }
  }

  texts.sorted()
}
