# sheet

A sparse two-dimensional sheet whose rows and columns can be inserted, deleted and moved without
rewriting its cells. SPEC.md describes it, and NOTES.md has its rules.
