#!/bin/sh
# Checks that each job in bench/costs.stet costs about what its easier version does.
set -e
stet build bench/costs.stet -o tmp/costs
status=0

# least NAME FILE
least() { sed -n "s/^$1 //p" "$2" | sort -n | head -1; }

# near NAME JOB [PERCENT]
# A time, in microseconds, may be twice the easier one. A peak, in KB, may be 2 MB more, or else
# half as much again unless PERCENT says otherwise. Other work on the machine only ever adds time,
# so a job gets a few tries, and its best is the one that counts.
near() {
  : > tmp/costs_easier.txt
  : > tmp/costs_harder.txt
  for try in 1 2 3 4 5 6 7 8; do
    tmp/costs "$2" easier >> tmp/costs_easier.txt
    tmp/costs "$2" >> tmp/costs_harder.txt
    easier=$(least "$1" tmp/costs_easier.txt)
    harder=$(least "$1" tmp/costs_harder.txt)
    echo "$2, $1: $harder against $easier"
    if [ "${1%peak}" != "$1" ]; then
      share=$((easier * ${3:-50} / 100))
      if [ $((harder - easier)) -le $((share > 2048 ? share : 2048)) ]; then return; fi
      break
    fi

    if [ "$harder" -le $((2 * easier)) ]; then return; fi
  done

  echo "$2, $1: TOO COSTLY"
  status=1
}

near peak double_space
near peak space_widely
for name in fill total peak; do near $name new_columns; done
near peak far_apart
for name in peak redone_peak; do
  near $name paste
  near $name append 0
done

near peak same_bounds
for name in time peak; do near $name rounds; done
exit $status
