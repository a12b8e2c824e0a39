#!/bin/sh
# Releases the README's examples, as they're written there.
set -e
. test/support/scratch.sh

first_example() { sed -n '/^    import local/,/^    }/s/^    //p' README.md; }
undo_example() { sed -n '/^    plan.start_history/,/^    }/s/^  //p' README.md; }

first_example | release first
prints first <<END
3 tasks
ship
END

{ first_example | sed '$d'; undo_example; echo '}'; } | release undo
prints undo <<END
3 tasks
ship
3 tasks are back
END
