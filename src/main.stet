// suggest-check [--top N] [--compare SCOPE] [--module FILE] [--shrink] [--brief] [HISTORY]
//
// Plays a history to the old Python module and to the prefix tree that replaces it, and
// prints each text whose suggestions differ.
import cli
import io
import ./old_module { OldModule }
import ./options { Options }
import ./relay
import ./scanner { Python }
import ./verdict { check_history, show_cause }

// Python only gets requests by the old module's four calls, which the other claims are about.
claim never uses relay.ask_relay except [
  OldModule.new,
  OldModule.normalize,
  OldModule.apply,
  OldModule.suggest,
]

// Each module that's loaded, for the run or for a trial, is the first in its Python process.
claim before OldModule.new(_) inside relay.with_process { OldModule.new never called }

fn main() -> u8 {
  // The history is checked once, with the options and the module that were given.
  claim check_history.calls.size <= 1
  claim never uses Python except [relay.with_process]
  claim never uses relay.ask_relay except [check_history, show_cause]
  claim before check_history(given, loaded) {
    (any cli.read<Options>(_, _, _, _, _) returned read { identical(read, given) })
      and any read_module(_) returned text { text == loaded }
  }

  // The trials have that same module and `--top`.
  claim before show_cause(_, tried, limit) {
    any check_history(given, loaded) returned _ { tried == loaded and limit == given.top }
  }

  // Reading the options "fails" for --help, which exits with 0 too.
  claim cli.read failed _ or check_history returned _ or (read_module failed _) and result == 2
  claim after check_history(_, _) returned ending {
    match ending {
      :exit(code) => result == code
      :stopped(stop) => result == 1 and show_cause(stop) returned _
    }
  }

  options = cli.read<Options>("suggest-check") catch e { return cli.report(e) }
  source = read_module(options.module) catch e { return io.report(2, "suggest-check: {e}") }
  match relay.with_process(() => check_history(options, source)) {
    :exit(code) => code
    :stopped(stop) => {
      show_cause(stop, source, options.top)
      1
    }
  }
}

// The file is read here, and Python only gets its text, so the sandbox needs no access to it.
fn read_module(file: cli.File?) -> Text? { io.read_text((try file).path()) }
