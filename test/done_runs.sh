#!/bin/sh
# Runs `cover` of the built program, $PROGRAM, on wide sessions with many done runs.
set -eu
. "$(dirname "$0")/sessions.sh"

# Each check is a function that makes its own files, in a new folder.
check() {
  echo "checking $*"
  (cd "$(mktemp -d ./check.XXXXXX)"; "$@")
}

# With nothing to print, it doesn't try to number the classes.
own_lines_leave_nothing() {
  everyone_edits 'a b c d e f' 2 > session
  "$PROGRAM" cover session --no-numbers > cover
  timeout 20 "$PROGRAM" cover session --done cover > rest
  [ ! -s rest ]
}
check own_lines_leave_nothing

# Runs that stopped after one step have tried no race.
first_steps_leave_everything() {
  everyone_edits 'a b c d e f' 2 > session
  "$PROGRAM" cover session --no-numbers > cover
  cut -d' ' -f1 cover > runs
  timeout 20 "$PROGRAM" cover session --no-numbers --done runs --partial | diff - cover
}
check first_steps_leave_everything

# Many short runs are quick, though they leave most combinations. The lines then cover the rest.
many_short_runs() {
  everyone_edits 'a b c d e f' 2 > session
  "$PROGRAM" cover session --no-numbers | cut -d' ' -f-20 > runs
  for _ in $(seq 500); do cat runs; done > copies
  timeout 20 "$PROGRAM" cover session --no-numbers --done copies --partial > rest
  [ -s rest ]
  "$PROGRAM" cover session --no-numbers --done runs --partial | diff - rest
  cat runs rest | timeout 20 "$PROGRAM" cover session --done - --partial > missed
  [ ! -s missed ]
}
check many_short_runs

# A team has tested the first 20,000 classes in order, so their runs are much alike.
many_alike_runs() {
  everyone_edits 'a b c' 3 > session
  "$PROGRAM" list session | head -n 20000 > runs
  timeout 10 "$PROGRAM" cover session --strength 3 --done runs > rest
  [ -s rest ]
  timeout 10 "$PROGRAM" cover session --strength 3 --done runs --done rest > missed
  [ ! -s missed ]
}
check many_alike_runs

# On a session with 45,000 races, 20,000 runs each stop one step early.
many_nearly_whole_runs() {
  everyone_edits 'a b c d e f g h i j' 10 > session
  command='cover session --strength 1 --no-numbers'
  "$PROGRAM" $command | sed 's/ [^ ]*$//' > runs
  "$PROGRAM" $command --partial --done runs > expected
  yes "$(cat runs)" | head -n 20000 > copies
  timeout 10 "$PROGRAM" $command --partial --done copies > rest
  diff expected rest
}
check many_nearly_whole_runs

# Prints a session in which so many users take one step each.
crowd() {
  for user in $(seq $1); do echo user u$user: s$user; done
}

# Many runs are quick, whatever the session's shape, however alike they are and wherever they stop.
# They give the same cover as one copy of each. It takes a strength, and a command that prints the
# session.
any_runs_at_strength() {
  command="cover session --strength $1 --no-numbers"
  shift
  "$@" > session
  "$PROGRAM" $command > cover
  for kinds in 1 3; do
    for stop in NF 'NF - 1' '1 + int(rand() * NF)'; do
      echo "  with $kinds kinds of run that stop at $stop"
      yes "$(head -n $kinds cover)" | head -n 10000 | awk "{ NF = $stop; print }" > copies
      sort -u copies | timeout 5 "$PROGRAM" $command --partial --done - > expected
      timeout 5 "$PROGRAM" $command --partial --done copies > rest
      cmp expected rest
    done
  done
}
check any_runs_at_strength 3 everyone_edits 'a b c' 3
check any_runs_at_strength 2 everyone_edits 'a b c d e f' 2
check any_runs_at_strength 1 everyone_edits 'a b c d e f g h i j' 10
check any_runs_at_strength 1 two_users 300
check any_runs_at_strength 1 crowd 200
