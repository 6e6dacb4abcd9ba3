# The older module only needs Python's standard library.
# files: legacy/autocomplete.py
