# src/python.py uses only Python's standard library.
