"""Passes the requests of old_module.stet on to the old module, and decides nothing itself."""

import _thread
import atexit
import importlib.util
import sys

from stet import Change, Event, Reply, Request, Row

BUILT_IN = importlib.util.find_spec("autocomplete")
EXIT_SECONDS = 10


def described(error):
    try:
        # What isn't an Exception, such as SystemExit(0), often has a bare code or nothing for a
        # message, so its repr is shown. The RuntimeError in front says that it's an error in the
        # module, and not an exit or an interruption of this command.
        shown = error if isinstance(error, Exception) else RuntimeError(repr(error))
        text = f"{type(shown).__name__}: {shown}"
    except BaseException:
        text = f"{type(error).__name__}, whose own message is faulty"
    return text.encode("utf-8", "replace").decode("utf-8")


# A reply that doesn't fit its Stet type would end the process, so these two raise first.
def checked_text(value):
    if not isinstance(value, str):
        raise TypeError(f"{value!r} isn't text")
    value.encode("utf-8")  # This refuses a lone surrogate.
    return value


def checked_row(entry):
    if type(entry.score) is not int or not -(2**63) <= entry.score < 2**63:
        raise ValueError(f"entry {entry.id!r} scores {entry.score!r}, which isn't a 64-bit integer")
    return Row(checked_text(entry.id), checked_text(entry.name), entry.score)


def compiled(source):
    if source is None:
        return BUILT_IN.loader.get_code(BUILT_IN.name)
    # An import compiles bytes too, which is what allows a byte-order mark.
    return compile(source.encode("utf-8"), "<--module>", "exec")


def load(source):
    """Imports the source in the built-in module's place."""
    module = sys.modules[BUILT_IN.name] = importlib.util.module_from_spec(BUILT_IN)
    exec(compiled(source), vars(module))
    return module


class OldModule:
    def answer(self, request):
        match request:
            case Request.normalize(text):
                return Reply.key(checked_text(self.module.normalize(text)))
            case Request.suggest(typed, limit):
                entries = self.autocomplete.suggest(typed, limit)
                return Reply.rows([checked_row(entry) for entry in entries])
            case Request.apply(event):
                self.apply(event)
            case Request.load(source):
                self.module = load(source)
                self.autocomplete = self.module.Autocomplete()
            case _:
                raise NotImplementedError(request)
        return Reply.done

    def apply(self, event):
        match event:
            case Event.age:
                self.autocomplete.age()
            case Event.change(id, Change.add(name)):
                self.autocomplete.add(id, name)
            case Event.change(id, Change.pick):
                self.autocomplete.pick(id)
            case Event.change(id, Change.rename(name)):
                self.autocomplete.rename(id, name)
            case Event.change(id, Change.alias(name)):
                self.autocomplete.alias(id, name)
            case Event.change(id, Change.unalias(name)):
                self.autocomplete.unalias(id, name)
            case Event.change(id, Change.hide):
                self.autocomplete.hide(id)
            case Event.change(id, Change.show):
                self.autocomplete.show(id)
            case Event.change(id, Change.delete):
                self.autocomplete.delete(id)
            case _:
                raise NotImplementedError(event)


def run_exit_functions():
    """Runs them on another thread, so that the wait can end if one of them never returns.

    This avoids `threading`, which the module may have patched or broken."""
    running = _thread.allocate_lock()
    running.acquire()
    _thread.start_new_thread(lambda: (atexit._run_exitfuncs(), running.release()), ())
    running.acquire(timeout=EXIT_SECONDS)


def serve(request, trade):
    old_module = OldModule()
    while request is not Request.exit:
        try:
            reply = old_module.answer(request)
        except BaseException as error:
            reply = Reply.failed(described(error))
        request = trade(reply)

    # The process is killed when this returns, so Python won't do these itself.
    run_exit_functions()
    sys.stdout.flush()
    sys.stderr.flush()
