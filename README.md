# nesting
A token sequence for structured editors, which finds a bracket's partner in logarithmic time after
every edit, even while the brackets are unbalanced.
