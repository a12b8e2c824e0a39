#!/bin/sh
# The same as test/churn.sh, for a full table and a full log. Run it from the project's top. It
# takes about ten minutes.
set -e
. test/support/steady.sh

steady full_table 1000 '800020 cells total 799999980'
steady full_log 20000000 '20000 cells total 399990010000'
exit $status
