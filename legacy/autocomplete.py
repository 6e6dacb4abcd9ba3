"""The search box's older autocomplete, which scans every entry on each keystroke."""

import heapq
import unicodedata
from itertools import dropwhile

PICK_POINTS = 100
APOSTROPHES = "'\u2019"


def is_mark(char):
    return unicodedata.category(char)[0] == "M"


def normalize(text):
    """Ignores case, accents and apostrophes, and leaves one space between words."""
    # Decomposing can produce capitals, as for the trademark sign, so it comes before case folding.
    folded = unicodedata.normalize("NFKD", text).casefold()
    kept = (c for c in folded if c not in APOSTROPHES and not unicodedata.combining(c))
    spaced = "".join(c if unicodedata.category(c)[0] in "LMN" else " " for c in kept)
    # A mark that's left at the start of a word belonged to a symbol, such as an emoji.
    words = ("".join(dropwhile(is_mark, word)) for word in spaced.split())
    return " ".join(word for word in words if word)


class Entry:
    def __init__(self, id, name):
        self.id = id
        self.name = name
        self.key = normalize(name)
        self.aliases = set()
        self.score = 0
        self.hidden = False


class Autocomplete:
    def __init__(self):
        self.entries = {}

    def add(self, id, name):
        self.entries[id] = Entry(id, name)

    def pick(self, id):
        self.entries[id].score += PICK_POINTS

    def rename(self, id, name):
        entry = self.entries[id]
        entry.name = name
        entry.key = normalize(name)

    def alias(self, id, name):
        self.entries[id].aliases.add(normalize(name))

    def unalias(self, id, name):
        self.entries[id].aliases.discard(normalize(name))

    def hide(self, id):
        self.entries[id].hidden = True

    def show(self, id):
        self.entries[id].hidden = False

    def delete(self, id):
        del self.entries[id]

    def age(self):
        for entry in self.entries.values():
            entry.score //= 2

    def suggest(self, typed, limit):
        """Returns the best visible entries that have a name or an alias starting with `typed`."""
        prefix = normalize(typed)
        matches = []
        for entry in self.entries.values():
            if entry.hidden:
                continue
            if entry.key.startswith(prefix):
                matches.append(entry)
                continue
            for alias in entry.aliases:
                if alias.startswith(prefix):
                    matches.append(entry)
                    break
        return heapq.nsmallest(limit, matches, key=lambda e: (-e.score, e.key, e.name, e.id))
