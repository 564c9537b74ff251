#!/bin/sh
# Runs the built program, $PROGRAM, on sessions that have too many classes to test or even to count.
set -eu

# Prints a session in which each of the users makes so many edits, and sends them to all the others
# over ordered connections.
everyone_edits() {
  users=$1 edits=$2 sides=
  for user in $users; do
    echo user $user: $(seq -f "$user%g" $edits)
    side=$user
    for sender in $users; do
      [ $sender != $user ] || continue
      echo user $sender-$user: $(seq -f "$sender%g@$user" $edits)
      for edit in $(seq $edits); do echo "message $sender$edit -> $sender$edit@$user"; done
      side="$side $sender-$user"
    done
    sides="${sides:+$sides | }$side"
  done
  echo "independent $sides"
}

# 24 of the 554 million classes are enough, and each line is what `identify` prints for it.
everyone_edits 'a b c' 3 > three
"$PROGRAM" cover three > lines
[ "$(wc -l < lines)" -eq 24 ]
"$PROGRAM" cover three --no-numbers > bare
while read -r run; do echo "$run" | "$PROGRAM" identify three -; done < bare | diff - lines

everyone_edits 'a b c d e f' 1 > six
{
  echo a1 b1 b1@a a1@b c1 c1@a c1@b a1@c b1@c d1 d1@a d1@b d1@c a1@d b1@d c1@d e1 e1@a e1@b e1@c \
    e1@d a1@e b1@e c1@e d1@e f1 f1@a f1@b f1@c f1@d f1@e a1@f b1@f c1@f d1@f e1@f
  echo f1 f1@a f1@b f1@c f1@d f1@e e1 e1@a e1@b e1@c e1@d d1 d1@a d1@b d1@c c1 c1@a c1@b b1 b1@a \
    a1 a1@b b1@c a1@c c1@d b1@d a1@d d1@e c1@e b1@e a1@e e1@f d1@f c1@f b1@f a1@f
  echo a1 a1@b b1 b1@a a1@c b1@c c1 c1@a c1@b a1@d b1@d c1@d d1 d1@a d1@b d1@c a1@e b1@e c1@e \
    d1@e e1 e1@a e1@b e1@c e1@d a1@f b1@f c1@f d1@f e1@f f1 f1@a f1@b f1@c f1@d f1@e
} > expected
"$PROGRAM" cover six --strength 1 --no-numbers > bare
diff expected bare

# At each of six users, 12 steps in six lanes make 60 races.
everyone_edits 'a b c d e f' 2 > six
timeout 20 "$PROGRAM" races six > races
[ "$(sort -u races | wc -l)" -eq 360 ]
timeout 20 "$PROGRAM" cover six --no-numbers > bare
[ "$(sort -u bare | wc -l)" -eq 76 ]
for machine in 1 2 3; do
  "$PROGRAM" cover six --no-numbers --machine $machine --machines 3
done | diff - bare

# With nothing to print, it doesn't try to number the classes.
timeout 20 "$PROGRAM" cover six --done bare > lines
[ ! -s lines ]

# Runs that stopped after one step have tried no race.
cut -d' ' -f1 bare > short
timeout 20 "$PROGRAM" cover six --no-numbers --done short --partial | diff - bare

# Many short runs are quick, though they leave most combinations. The lines then cover the rest.
cut -d' ' -f-20 bare > short
for _ in $(seq 500); do cat short; done > many
timeout 20 "$PROGRAM" cover six --no-numbers --done many --partial > rest
[ -s rest ]
"$PROGRAM" cover six --no-numbers --done short --partial | diff - rest
cat short rest | timeout 20 "$PROGRAM" cover six --done - --partial > lines
[ ! -s lines ]

# A team has tested the first 20,000 classes in order, so their runs are much alike.
"$PROGRAM" list three | head -n 20000 > whole
timeout 10 "$PROGRAM" cover three --strength 3 --done whole > rest
[ -s rest ]
timeout 10 "$PROGRAM" cover three --strength 3 --done whole --done rest > lines
[ ! -s lines ]

# On a session with 45,000 races, 20,000 runs each stop one step early.
everyone_edits 'a b c d e f g h i j' 10 > ten
"$PROGRAM" cover ten --strength 1 --no-numbers | sed 's/ [^ ]*$//' > short
"$PROGRAM" cover ten --strength 1 --no-numbers --partial --done short > rest
yes "$(cat short)" | head -n 20000 > many
timeout 10 "$PROGRAM" cover ten --strength 1 --no-numbers --partial --done many > lines
diff rest lines

# Many runs are quick, whatever the session's shape, however alike they are and wherever they stop.
# They give the same cover as one copy of each.
{ echo user ann: $(seq -f a%g 300); echo user bob: $(seq -f b%g 300); } > long
for user in $(seq 200); do echo user u$user: s$user; done > crowd
for case in 'three 3' 'six 2' 'ten 1' 'long 1' 'crowd 1'; do
  cover="cover ${case% *} --strength ${case#* } --no-numbers"
  "$PROGRAM" $cover > bare
  for kinds in 1 3; do
    for stop in NF 'NF - 1' '1 + int(rand() * NF)'; do
      yes "$(head -n $kinds bare)" | head -n 10000 | awk "{ NF = $stop; print }" > many
      sort -u many | timeout 5 "$PROGRAM" $cover --partial --done - > expected &&
        timeout 5 "$PROGRAM" $cover --partial --done many > lines && cmp -s expected lines ||
        { echo "$cover is slow or wrong after $kinds kinds of run that stop at $stop"; failed=1; }
    done
  done
done
[ -z "${failed:-}" ]
