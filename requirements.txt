# The old module only needs Python's standard library.
# files: legacy/autocomplete.py
