// The port that scanner.py answers, and the messages that cross it. Only relay.stet calls it.
//
// Stet puts this file's name before each line that the old module prints, so renaming the file
// would change what users see.
import glue
import ./history { Event }
import ./old_module { Row }

pub type Request = load(Text?) | normalize(Text) | apply(Event) | suggest(Text, Int) | exit
pub type Reply = done | key(Text) | rows(List<Row>) | failed(message: Text)

pub port Python {
  // Trades its reply to each request for the next request, until that's `exit`.
  serve(first: Request, trade: fn(Reply) -> Request fails glue.Stopped) within forever
    -> ok | failed(glue.LibraryError)
}
