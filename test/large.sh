#!/bin/sh
# Runs each command of the built program, $PROGRAM, on a wide session and on a long one.
set -eu
. "$(dirname "$0")/sessions.sh"

# Three users make four edits each, and every edit goes to both others over an ordered connection.
everyone_edits 'a b c' 4 > wide
"$PROGRAM" count wide > out
printf 'schedules: 75582666298780785259315200\nclasses: 3023044929692\n' | diff - out

# A share's lines are all different, and its last is the last class.
"$PROGRAM" list wide --machine 1000000000 --machines 1000000000 > share
[ "$(cut -d: -f2 share | sort -u | wc -l)" -eq 3024 ]
"$PROGRAM" show wide 3023044929692 > last
tail -n 1 share | diff - last
cut -d: -f2 last | "$PROGRAM" identify wide - | diff - last

# One edit goes to 60 readers, and only the first and the last of them affect each other.
{
  echo user ann: edit
  echo arrivals: $(seq -f got%g 60)
  echo message edit '->' $(seq -f got%g 60)
  echo independent got1 got60 $(seq -f '| got%g' 2 59)
} > readers
"$PROGRAM" count readers > out
factorial=8320987112741390144276341183223364380754172606361245952449277696409600000000000000
printf 'schedules: %s\nclasses: 2\n' $factorial | diff - out
"$PROGRAM" list readers > out
{ echo 1: edit $(seq -f got%g 60); echo 2: edit $(seq -f got%g 2 60) got1; } > expected
diff expected out
tail -n 1 expected > second
echo edit $(seq -f got%g 60 -1 1) | "$PROGRAM" identify readers - | diff - second

# One user takes 100,000 steps, and another's one step only conflicts with two of them.
{
  echo user ann: $(seq -f a%.0f 100000)
  echo user bob: b
  echo independent b '|' $(seq -f a%.0f 100000 | grep -vx -e a500 -e a70000)
} > long
"$PROGRAM" count long > out
printf 'schedules: 100001\nclasses: 3\n' | diff - out
"$PROGRAM" shares long --machines 2 > out
printf 'machine 1: 1-1\nmachine 2: 2-3\n' | diff - out
"$PROGRAM" show long 2 > second
{ seq -f a%.0f 600; echo b; } > log
"$PROGRAM" identify long log --partial | diff - second
seq -f a%.0f 601 100000 >> log
"$PROGRAM" identify long log | diff - second
"$PROGRAM" races long > out
printf 'a500 b\na70000 b\n' | diff - out
"$PROGRAM" cover long > out
"$PROGRAM" list long | diff - out

# A run of the second class only covers it once it has reached the last step that races.
echo $(head -n 70000 log) | "$PROGRAM" cover long --done - --partial | diff - out
echo $(head -n 70001 log) | "$PROGRAM" cover long --done - --partial > out
"$PROGRAM" show long 1 3 | diff - out

# Two users race once in each of 18,000 rounds, so the count is 2^18000, which has 5,419 digits.
awk 'BEGIN {
  n = 18000
  printf "user ann:"; for (i = 1; i <= n; i++) printf " a%d sync%d", i, i; print ""
  printf "user bob:"; for (i = 1; i <= n; i++) printf " b%d", i; print ""
  for (i = 1; i <= n; i++) print "message b" i " -> sync" i
  for (i = 1; i < n; i++) print "message sync" i " -> b" i + 1
}' > rounds
count=$("$PROGRAM" count rounds | sed -n 's/^classes: //p')
[ ${#count} -eq 5419 ]
"$PROGRAM" show rounds "$count" > last
grep -q ': b1 a1 sync1 b2 a2 sync2 ' last
cut -d: -f2 last | "$PROGRAM" identify rounds - | diff - last
"$PROGRAM" identify rounds - --partial < /dev/null > out 2> err
echo "edit-orders: $count classes fit this log, and this is only one of them" | diff - err
[ "$("$PROGRAM" races rounds | wc -l)" -eq 18000 ]
"$PROGRAM" cover rounds --strength 1 > out
"$PROGRAM" show rounds 1 "$count" | diff - out
