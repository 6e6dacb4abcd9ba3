"""Passes the calls of scanner.stet on to the older module, and decides nothing itself."""

import functools
import importlib.util
import os
import sys
import threading

from stet import Change, Event, Row

BUILT_IN = importlib.util.find_spec("autocomplete")
LOADING = threading.Lock()


def reported(function):
    """Stet can only catch an Exception, so this turns anything else, like SystemExit, into one."""

    @functools.wraps(function)
    def call(*args):
        try:
            return function(*args)
        except Exception:
            raise
        except BaseException as error:
            raise RuntimeError(repr(error)) from error

    return call


# A result that doesn't fit its Stet type would be a panic there, so these two raise first.
def checked_text(value):
    if not isinstance(value, str):
        raise TypeError(f"{value!r} isn't text")
    value.encode("utf-8")  # This refuses a lone surrogate.
    return value


def checked_row(entry):
    if type(entry.score) is not int or not -(2**63) <= entry.score < 2**63:
        raise ValueError(f"entry {entry.id!r} scores {entry.score!r}, which isn't a 64-bit integer")
    return Row(checked_text(entry.id), checked_text(entry.name), entry.score)


@functools.lru_cache(maxsize=1)
def compiled(source):
    if source is None:
        return BUILT_IN.loader.get_code(BUILT_IN.name)
    # An import compiles bytes too, which is what allows a byte-order mark.
    return compile(source.encode("utf-8"), "<--module>", "exec")


@functools.cache
def first_state():
    """Each mapping that a module can change outside itself, with a copy from before any load."""
    libraries = [vars(sys.modules[name]) for name in sys.stdlib_module_names & sys.modules.keys()]
    return [(mapping, dict(mapping)) for mapping in [sys.modules, os.environ, *libraries]]


def restore(mapping, saved):
    for key in mapping.keys() - saved.keys():
        del mapping[key]
    mapping.update(saved)


def load(source):
    """Imports the source in the built-in module's place.

    Trials share this process, but each has to be like a new run. So what earlier modules imported,
    or patched in a library, is undone first."""
    with LOADING:
        for mapping, saved in first_state():
            restore(mapping, saved)
        module = sys.modules[BUILT_IN.name] = importlib.util.module_from_spec(BUILT_IN)
        exec(compiled(source), vars(module))
    return module


class Scanner:
    def __init__(self, source):
        self.module = load(source)
        self.old = self.module.Autocomplete()

    @staticmethod
    @reported
    def new(source):
        return Scanner(source)

    @reported
    def normalize(self, text):
        return checked_text(self.module.normalize(text))

    @reported
    def apply(self, event):
        match event:
            case Event.age:
                self.old.age()
            case Event.change(id, Change.add(name)):
                self.old.add(id, name)
            case Event.change(id, Change.pick):
                self.old.pick(id)
            case Event.change(id, Change.rename(name)):
                self.old.rename(id, name)
            case Event.change(id, Change.alias(name)):
                self.old.alias(id, name)
            case Event.change(id, Change.unalias(name)):
                self.old.unalias(id, name)
            case Event.change(id, Change.hide):
                self.old.hide(id)
            case Event.change(id, Change.show):
                self.old.show(id)
            case Event.change(id, Change.delete):
                self.old.delete(id)
            case _:
                raise NotImplementedError(event)

    @reported
    def suggest(self, typed, limit):
        return [checked_row(entry) for entry in self.old.suggest(typed, limit)]
