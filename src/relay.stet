// Passes messages between the code that calls the old module and the Python process that runs it.
//
// A module may change anything in its process, or keep state on its thread. So a whole run, or a
// whole trial, is a single call of `Python.serve`, which package.stet gives a new process. That
// takes two tasks:
// - The caller is the task that calls `with_process`. It runs `ask_relay` and `send_to_relay`.
// - The relay waits inside `Python.serve`. It runs `run_relay`, `reply_to_caller` and
//   `wait_for_caller`.
import glue
import tasks
import ./scanner { Python, Reply, Request }

// Runs `work` beside a new Python process, in which it may load one module.
pub fn with_process<R, E>(work: fn() -> R fails E) -> R fails E {
  tasks.cancel_when(() => {
    outcome = work()
    _ = send_to_relay(:exit)  // This waits for the process to end, so nothing it prints is lost.
    outcome
  }, run_relay)
}

// Returns the reply, unless it says that the module failed.
pub fn ask_relay(take request: Request) -> Reply {
  reply = send_to_relay(request)
  if reply is :failed(message) { fail glue.LibraryError { message } }
  reply
}

fn send_to_relay(take request: Request) -> Reply {
  Exchange.put_request(request)
  :ok(reply) = replied.wait_for_item(() => Exchange.take_reply()) else {
    panic("nothing cancels a run")
  }

  reply
}

// Runs until it's canceled. Once the process has ended, each request fails.
fn run_relay() {
  first = wait_for_caller() else return

  // If the module takes Python down with it, that's a panic here, which has to end just this call.
  end: Python.serve? = tasks.isolated(() => Python.serve(first, reply_to_caller)) catch _ { none }
  message = if end is some(:failed(error)) { error.message } else { "its process ended" }
  loop {
    _ = reply_to_caller(:failed(message)) catch _ { return }
  }
}

// Returns the caller's next request.
fn reply_to_caller(take reply: Reply) -> Request {
  Exchange.put_reply(reply)
  wait_for_caller() else fail glue.Stopped {}
}

// Returns none if the relay is canceled first.
fn wait_for_caller() -> Request? {
  :ok(request) = requested.wait_for_item(() => Exchange.take_request()) else return none
  request
}

const requested = tasks.Notify.new()
const replied = tasks.Notify.new()

// The one message that's on its way between the two tasks.
type Slot { request: Request? = none, reply: Reply? = none }

shared port Exchange = Slot { put_request, take_request, put_reply, take_reply }

default Exchange = Slot {}

fn Slot.put_request(edit self, take request: Request) {
  self = Slot { request }
  requested.wake_all()
}

fn Slot.put_reply(edit self, take reply: Reply) {
  self = Slot { reply }
  replied.wake_all()
}

fn Slot.take_request(edit self) -> Request? { @request.take() }

fn Slot.take_reply(edit self) -> Reply? { @reply.take() }
