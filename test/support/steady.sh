# Helpers for the scripts that run the jobs in bench/churn.stet.

stet build bench/churn.stet -o tmp/churn
status=0

complain() {
  echo "$1"
  status=1
}

# run JOB ROUNDS [ANSWERS]
# Sets `time`, in microseconds, and `peak`, in KB.
run() {
  printed=$(tmp/churn "$1" "$2")
  time=$(echo "$printed" | sed -n 's/^time //p')
  peak=$(echo "$printed" | sed -n 's/^peak //p')
  echo "$1, $2 rounds:" $printed
  [ $# = 2 ] || [ "$(echo "$printed" | head -1)" = "$3" ] || complain "$1: WRONG ANSWER"
}

# steady JOB ROUNDS ANSWERS
# The peak may be half as much again as that of a tenth as many rounds, or else 2 MB more.
steady() {
  run "$1" $(($2 / 10))
  most=$((peak + (peak > 4096 ? peak / 2 : 2048)))
  run "$@"
  [ "$peak" -le $most ] || complain "$1: KEEPS GROWING"
}
