#!/bin/sh
# Checks that a sheet's memory levels off while its cells come and go.
# That rule is "Cost of cells" in NOTES.md.
set -e
. test/support/steady.sh

steady sparse_log 4000000 '2000 cells total 7999001000'
steady undone_log 2000000 \
  '2000 cells total 3999001000; 2000 cells total 3998951000; 2000 cells total 3999001000'
steady wide_log 1000000 '10000 cells total 9995005000'
steady sparse_table 1000 '8020 cells total 7999980'
steady down 4000000 '2000 cells total 7999001000; down to 3999010'
steady across 4000 '2500 cells total 10000000'

# A table's first 50 refreshes are about as quick as its first 5, and its cells stay in strips.
# Other work on the machine only ever adds time, so that gets a few tries.
for try in 1 2 3 4 5 6 7 8; do
  run full_table 5
  most=$((2 * 10 * time))
  run full_table 50 '800020 cells total 39999980'
  if [ "$time" -le $most ]; then break; fi
done

[ "$time" -le $most ] && [ "$peak" -le $((31 * 1024 * 3 / 2)) ] || complain "full_table: TOO COSTLY"
exit $status
