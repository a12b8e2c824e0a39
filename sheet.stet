// A sparse sheet whose rows and columns can be inserted, deleted and moved.

pub module
