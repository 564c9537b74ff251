#!/bin/sh
# Runs the built program, $PROGRAM, on sessions that have too many classes to test or even to count.
set -eu
. "$(dirname "$0")/sessions.sh"

# A session named 6x2 has six users, who make two edits each.

# 24 of the 554 million classes are enough, and each line is what `identify` prints for it.
everyone_edits 'a b c' 3 > 3x3
"$PROGRAM" cover 3x3 > 3x3.numbered
[ "$(wc -l < 3x3.numbered)" -eq 24 ]
"$PROGRAM" cover 3x3 --no-numbers > 3x3.cover
while read -r run; do echo "$run" | "$PROGRAM" identify 3x3 -; done < 3x3.cover | diff - 3x3.numbered

# Three lines try every race both ways, in a session that's too wide to count.
everyone_edits 'a b c d e f' 1 > 6x1
{
  echo a1 b1 b1@a a1@b c1 c1@a c1@b a1@c b1@c d1 d1@a d1@b d1@c a1@d b1@d c1@d e1 e1@a e1@b e1@c \
    e1@d a1@e b1@e c1@e d1@e f1 f1@a f1@b f1@c f1@d f1@e a1@f b1@f c1@f d1@f e1@f
  echo f1 f1@a f1@b f1@c f1@d f1@e e1 e1@a e1@b e1@c e1@d d1 d1@a d1@b d1@c c1 c1@a c1@b b1 b1@a \
    a1 a1@b b1@c a1@c c1@d b1@d a1@d d1@e c1@e b1@e a1@e e1@f d1@f c1@f b1@f a1@f
  echo a1 a1@b b1 b1@a a1@c b1@c c1 c1@a c1@b a1@d b1@d c1@d d1 d1@a d1@b d1@c a1@e b1@e c1@e \
    d1@e e1 e1@a e1@b e1@c e1@d a1@f b1@f c1@f d1@f e1@f f1 f1@a f1@b f1@c f1@d f1@e
} > 6x1.expected
"$PROGRAM" cover 6x1 --strength 1 --no-numbers > 6x1.cover
diff 6x1.expected 6x1.cover

# At each of six users, 12 steps in six lanes make 60 races.
everyone_edits 'a b c d e f' 2 > 6x2
timeout 20 "$PROGRAM" races 6x2 > 6x2.races
[ "$(sort -u 6x2.races | wc -l)" -eq 360 ]
timeout 20 "$PROGRAM" cover 6x2 --no-numbers > 6x2.cover
[ "$(sort -u 6x2.cover | wc -l)" -eq 76 ]
for machine in 1 2 3; do
  "$PROGRAM" cover 6x2 --no-numbers --machine $machine --machines 3
done | diff - 6x2.cover
