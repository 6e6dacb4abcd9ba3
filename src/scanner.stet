// The older Python module, legacy/autocomplete.py, or the user's copy of it.
//
// A module may change anything in its process, or keep state on its thread. So a whole run, or a
// whole trial, is a single call of scanner.py, which package.stet gives a new process. That call
// waits in a task of its own, and is passed each of the Scanner's requests in turn.
import glue
import tasks
import ./history { Event }

// A line of the search box. Its score is any Int, so that a wrong one is shown and not refused.
pub data Row { id: Text, name: Text, score: Int }

pub type Request = load(Text?) | normalize(Text) | apply(Event) | suggest(Text, Int) | exit
pub type Reply = done | key(Text) | rows(List<Row>) | failed(message: Text)

pub port Legacy {
  // Trades its reply to each request for the next request, until that's `exit`.
  serve(first: Request, trade: fn(Reply) -> Request fails glue.Stopped) within forever
    -> ok | failed(glue.LibraryError)
}

// Runs `work` beside a new Python process. A Scanner only works in here, and `work` may make one.
pub fn with_process<R, E>(work: fn() -> R fails E) -> R fails E {
  tasks.cancel_when(() => {
    outcome = work()
    _ = send(:exit)  // This waits for the process to end, so that nothing it prints is lost.
    outcome
  }, answer_requests)
}

// Stands for the loaded module, and one of its Autocomplete objects.
pub unique type Scanner {}

// Loads the module with this source, or else the built-in one.
pub fn Scanner.new(source: Text?) -> Scanner {
  _ = ask(:load(source))
  Scanner {}
}

// The tree uses this too, since a copy in Stet would drift from Python's Unicode tables.
pub fn Scanner.normalize(self, text: Str) -> Text {
  :key(key) = ask(:normalize(text)) else panic("scanner.py replies with a key")
  key
}

pub fn Scanner.apply(edit self, event: Event) { _ = ask(:apply(event)) }

pub fn Scanner.suggest(self, typed: Str, limit: Int) -> List<Row> {
  :rows(rows) = ask(:suggest(typed, limit)) else panic("scanner.py replies with rows")
  rows
}

fn ask(take request: Request) -> Reply {
  reply = send(request)
  if reply is :failed(message) { fail glue.LibraryError { message } }
  reply
}

fn send(take request: Request) -> Reply {
  Exchange.put_request(request)
  :ok(reply) = replied.wait_for_item(() => Exchange.take_reply()) else {
    panic("nothing cancels a run")
  }

  reply
}

fn next_request() -> Request? {
  :ok(request) = requested.wait_for_item(() => Exchange.take_request()) else return none
  request
}

// Runs until it's canceled. Once the process has ended, each request fails.
fn answer_requests() {
  first = next_request() else return

  // If the module takes Python down with it, that's a panic here, which has to end just this call.
  ending: Legacy.serve? = tasks.isolated(() => Legacy.serve(first, trade)) catch _ { none }
  message = if ending is some(:failed(error)) { error.message } else { "its process ended" }
  loop {
    _ = trade(:failed(message)) catch _ { return }
  }
}

fn trade(take reply: Reply) -> Request {
  Exchange.put_reply(reply)
  next_request() else fail glue.Stopped {}
}

const requested = tasks.Notify.new()
const replied = tasks.Notify.new()

// The one message that's on its way between the two tasks.
type Slot { request: Request? = none, reply: Reply? = none }

shared port Exchange = Slot { put_request, take_request, put_reply, take_reply }

default Exchange = Slot {}

fn Slot.put_request(edit self, take request: Request) {
  self = Slot { request }
  requested.wake_all()
}

fn Slot.put_reply(edit self, take reply: Reply) {
  self = Slot { reply }
  replied.wake_all()
}

fn Slot.take_request(edit self) -> Request? { @request.take() }

fn Slot.take_reply(edit self) -> Reply? { @reply.take() }

// The older module was asked to normalize the text, and this key was its answer.
pub spec fn normalized_to(text: Str, key: Str) -> Bool {
  any Scanner.normalize(_, asked) returned answer { asked == text and answer == key }
}

pub spec fn python_failed() -> Bool {
  (Scanner.normalize failed _)
    or (Scanner.new failed _)
    or (Scanner.apply failed _)
    or (Scanner.suggest failed _)
}
