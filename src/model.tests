// A slow, plain version of the rules in NOTES.md, for tests to judge both sides by. It shares no
// logic with either, not even the normalization, so keep it that way.
import ./history { Event, Problem }
import ./scanner { Row }

// The only names that the model knows, each with its normalized form.
pub const spellings: List<(Text, Text)> = [
  ("a", "a"),
  ("A", "a"),
  ("ab", "ab"),
  ("Áb", "ab"),
  ("a b", "a b"),
  ("a-c", "a c"),
  ("abc", "abc"),
  ("b", "b"),
  ("ß", "ss"),
  ("ss", "ss"),
  ("я", "я"),
  ("?", ""),
]

// Text that's typed but is nobody's name.
pub const other_spellings: List<(Text, Text)> = [
  ("", ""),
  ("a ", "a"),
  ("A'B", "ab"),
  ("S", "s"),
  ("c", "c"),
  ("abcd", "abcd"),
]

fn normalized(text: Str) -> Text {
  for (written, key) in spellings + other_spellings {
    if written == text { return key }
  }

  panic("the model only knows the listed spellings")
}

data Item { id: Text, name: Text, aliases: List<Text> = [], score: Int = 0, is_shown: Bool = true }

pub type Model { items: List<Item> }

pub fn Model.new() -> Model { Model { items: [] } }

// Returns the reason if the event is refused.
pub fn Model.apply(edit self, event: Event) -> Problem? {
  :change(id, change) = event else {
    for edit item in @items { item.score = item.score.floor_div(2) }
    return none
  }

  at = @items.find_where(item => item.id == id) else {
    :add(name) = change else return :unknown_id
    @items.push(Item { id, name })
    return none
  }

  match change {
    :add(_) => return :id_in_use
    :pick => @items[at].score += 100
    :rename(name) => @items[at].name = name
    :alias(name) => @items[at].aliases.push(name)
    :unalias(name) => @items[at].aliases.retain(alias => normalized(alias) != normalized(name))
    :hide => @items[at].is_shown = false
    :show => @items[at].is_shown = true
    :delete => _ = @items.remove(at)
  }

  none
}

pub fn Model.suggest(self, typed: Str, limit: Int) -> List<Row> {
  prefix = normalized(typed)
  matching = @items.filter(item => {
    item.is_shown and (item.aliases + [item.name]).any(name => normalized(name).starts_with(prefix))
  })

  ranked = matching.sorted_by(item => (-item.score, normalized(item.name), item.name, item.id))
  ranked.first_items(limit).map(item => Row { id: item.id, name: item.name, score: item.score })
}
