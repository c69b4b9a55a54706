# coarse
Reorders a list so that stopping at any point leaves an evenly spread selection.
