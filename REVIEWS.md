# Reviews

## 2027-01-09, at 3a2c4f0

I found no wrong answer and no panic. I found three bugs of time and memory.

### What I tried
- About 20,000 random sessions of up to 8 steps, with odd names, mixed line ends and shuffled lines,
  through the built program. A brute-force model that I wrote agreed on `count`, `list`, `identify`,
  `races` and `cover`, with strengths, shares, and whole, short and illegal done runs. About 12,000
  more sessions had no schedule, and all were refused.
- Options at their edges and given twice; files that were cut short, doubled, linked or of the wrong
  kind; closed input and output; and the program piped into itself.
- Wide and long sessions, and files of up to 50,000 done runs.

### Bugs, worst first
`everyone_edits` is the function in test/cover.sh. Times are for `stet build`, on four cores.

**1. On a wide session, short done runs take about 30 times as long as whole ones, and gigabytes.**

    everyone_edits 'a b c d e f g h i j' 10 > ten
    edit-orders cover ten --strength 1 --no-numbers > bare
    yes "$(cat bare)" | head -n 10000 > whole
    sed 's/ [^ ]*$//' whole > short     # Each run stops one step early.
    edit-orders cover ten --strength 1 --no-numbers --partial --done whole
    edit-orders cover ten --strength 1 --no-numbers --partial --done short

The last two should cost about the same. The ticket says of `--partial`: "With `--no-numbers`, it
must be as quick on a wide session as whole runs are today." The whole runs took 0.45 s and 0.3 GB,
and the short ones **12.5 s and 4.7 GB**. It isn't the repeats: 10,000 random runs took 0.3 s and
0.3 GB when whole, and 13 s and 5.7 GB without their last steps, for the same lines. For two users
with 300 steps each and no independence, it was 1.5 s and 0.3 GB against 16 s and **11.4 GB**.
README.md gives no warning of this.

**2. Whole done runs that are much alike take minutes, where under a second would do.**

    everyone_edits 'a b c' 3 > three
    edit-orders list three | head -n 20000 > whole
    edit-orders cover three --strength 3 --done whole --partial

This is a team that began testing `list`'s classes in order, and now wants to cover the rest. It
should take about a second: the cover takes 0.4 s with no done runs, and 0.6 s if each of these
runs loses its last step. It took **174 s**. For six users with two edits, at strength 2, one run
given 50,000 times took 31 s. README.md says that `cover` goes through what's left for each whole
run, but the only time that it gives is 0.1 s for 10,000 of them.

**3. A wide session with one class takes minutes to number.**

    { echo user ann: edit
      echo arrivals: $(seq -f got%g 600)
      echo message edit '->' $(seq -f got%g 600)
      echo independent got1 $(seq -f '| got%g' 2 600); } > readers
    edit-orders show readers 1

README.md says "A session with few classes is numbered quickly, even if it's wide", with this kind
of session as its example, so this should take seconds at most. `cover readers --no-numbers` prints
the only class in 0.01 s. `show` took **150 s and 1.7 GB**. `shares --machines 1` took 0.07 s for 100
readers, 1 s for 200, 6 s for 300 and 63 s for 500.

### For the owner to decide
Each of these is a known gap or may be deliberate, but could hurt a user. I saw each happen.

- **Should `count` have a limit?** If Ann sends two edits to 24 independent readers, each of them a
  `user`, that's 50 steps and one class. `count` had printed nothing when I stopped it at 100 s and
  12 GB, though `shares --machines 1` answers at once. README.md only warns of messages that tie
  users together "until the end", and here only Ann sends any.
- **Should a run of no steps count as a test?** For a session with no races, such as `user a: a1 a2`,
  `user b: b1` and `independent a | b`, the done line `1:` makes `cover --partial` print nothing and
  exit with 0. So the only class is never run. NOTES.md says that any done run is enough there.
- **Should a last done line with no line end be trusted?** With steps named `b1` and `b10`, the run
  `a1 b10` may be cut off as `a1 b1`. `cover --partial` accepts that, and leaves out `a1` before `b1`,
  which never ran. A cut name is only refused if what's left of it is unknown.
- **Should a second `--done` be refused, or added?** `--done monday --done tuesday` ignores `monday`
  with no warning, even if it doesn't exist. So its runs are neither checked nor counted.
- **Should a `#` at the end of a name start a comment?** `user ann: a1# her edit` has three steps, so
  every count and number is for a session that its author didn't mean. NOTES.md has this as a rule.
- **What has a short run covered?** This is the open question in NOTES.md. The program does what
  NOTES.md says, which isn't what pasting the line from `identify --partial` does.

### What README.md calls proved
The claims about done runs are on the function that parses their text, and `cover`'s own claim
accepts any legal runs as the done ones. In a scratch copy, all 399 claims were still proved when
`cover` never let a run stop early, and when it parsed only the file's first 100 bytes. The committed
program does neither. The other rules say no more than their claims, in any way that a user would
notice.

## 2027-01-09, a second look, at c86723a

I found three more bugs: two of time and memory, and a count that's cut off in a warning. I found no
wrong answer on standard output, and no panic. The code hasn't changed since the review above, so its
bugs and questions are still open.

### What I tried
- About 21,000 random sessions of 9 to 140 steps, with up to 16 races. A model that I wrote, which
  finds the classes by trying both orders of each race, agreed on `list`, `races`, `identify`, the
  warning's count of classes that fit, and `cover`, at low and high strengths with whole and short
  done runs. It also agreed on the line and step named for the first bad done run, with mixed line ends.
- Every Unicode character, as a name and inside one, through `show` and back through `identify`.
- The same session with its lines in other orders, several documents in one session, long chains of
  messages and arrivals, and strengths at or above the number of races.
- Odd file names and spellings of options, pipes that don't block, input that comes a byte at a time,
  a limit on the output's size, signals, and four machines appending to one file.

### Bugs, worst first
Times are for `stet build`, on four cores. `everyone_edits` is the function in test/cover.sh.

**1. Putting a session's lines in another order turns an instant count into minutes.**

    { for d in $(seq 20); do echo "user ann$d: a$d"; echo "user bob$d: b$d"; done
      echo independent $(seq 20 | sed 's/.*/ann& bob&/' | paste -sd'|'); } > paired
    sort paired > sorted
    edit-orders count paired
    edit-orders count sorted

These are 20 separate documents, each with two editors of one step. Both files are the same session,
and README.md says "Lines may come in any order", so both should be counted in seconds at most.
`paired` took under 0.01 s. `sorted` took **190 s and 1.9 GB** for the same answer. Listing all the
Anns before the Bobs is enough, and `shares` is as slow. Seven independent copies of
examples/two-typists.txt took under 0.01 s one after another, and had no answer after 240 s when
sorted. README.md's own row for four users with two edits goes from 4 s and 0.4 GB to 16 s and 1.1 GB
when sorted. README.md warns of wide sessions, but not that the order of the lines affects the time.

**2. On a wide session, `identify` takes minutes and gigabytes without refusing a bad log.**

    everyone_edits 'a b c d' 3 > four
    echo a2 a1 > illegal
    echo a1 a2 > short
    edit-orders identify four illegal
    edit-orders identify four short     # The user forgot --partial.

Each should exit with 1 at once, saying which step couldn't have happened or pointing to `--partial`.
Neither answer needs a class's number, and `cover four --done` refuses each file in under 0.01 s.
`identify` had printed nothing for either when I stopped it at **120 s and over 8 GB**. This session
is too wide to number a good log too, which README.md does warn of.

**3. The warning from `identify --partial` cuts off a large count.**

    { echo user ann: $(seq -f a%g 1700); echo user bob: $(seq -f b%g 1700); } > long
    echo a1 | edit-orders identify long - --partial > /dev/null

It should say how many classes fit, which is 3399 choose 1700, a number of 1,022 digits. README.md
says "Numbers have no limit", and rule 8 in NOTES.md says that this count is exact. It printed only
the first 1,000 digits, in quotes and with three dots:

    edit-orders: "2173321275…628815..." classes fit this log, and this is only one of them

So the count's size is lost. A count of 65 to 1,000 digits is whole, but is in quotes, which a shorter
one isn't. `count` prints such numbers in full.

### For the owner to decide
- **Should a byte-order mark be skipped at the start of any line?** Two done files that each begin
  with one are accepted alone, but `cat monday tuesday | edit-orders cover SESSION --done -` is refused
  at the second file's first line. It says `no step is named '2:'`, with the mark unseen inside the
  quotes. Joining the files is the only way to give both, since a second `--done` replaces the first.
- **Should `count` print the classes before it counts the schedules?** This adds to the question
  above about a limit. If Ann sends ten edits to eight independent readers, over connections that
  deliver in order, there's one class. `count` had printed nothing when I stopped it at 20 s and 2.5 GB.
