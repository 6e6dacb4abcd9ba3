"""Plants faults in the old module and runs the built program, for the scripts in this folder."""

import os
import subprocess
import tempfile
from contextlib import contextmanager
from pathlib import Path

SOURCE = (Path(__file__).parent / "../legacy/autocomplete.py").read_text("utf-8")
ROUNDS_UP = ("score //= 2", "score = (entry.score + 1) // 2")


def planted(*edits):
    """Returns the old module's source, with each pair's first text replaced by its second."""
    source = SOURCE
    for right, wrong in edits:
        assert source.count(right) == 1, right
        source = source.replace(right, wrong)
    return source


@contextmanager
def command(options, source=None):
    """Gives the program's command line. If there's a source, that's its `--module`."""
    words = [os.environ["PROGRAM"], *options]
    if source is None:
        yield words
        return
    with tempfile.NamedTemporaryFile("w", encoding="utf-8", dir=".") as module:
        module.write(source)
        module.flush()
        yield [*words, "--module", module.name]


def run(lines, *options, source=None):
    with command(options, source) as words:
        text = "\n".join(lines)
        return subprocess.run(words, input=text, capture_output=True, encoding="utf-8", timeout=120)
