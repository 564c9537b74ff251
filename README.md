# edit-orders

Counts and numbers the orders in which collaborators' edits can be sent and received. Orders that
differ only by swaps of independent neighbors are one *class*, so you only have to test one of each.

Build it with `stet build -o edit-orders`, and try it on [a sample session](examples/two-typists.txt):

    $ ./edit-orders count examples/two-typists.txt
    schedules: 280
    classes: 20

    $ ./edit-orders show examples/two-typists.txt 7
    7: ann-types bob-types bob-bolds bob-gets-typing ann-gets-typing ann-deletes bob-gets-delete ann-gets-bold

    $ ./edit-orders shares examples/two-typists.txt --machines 3
    machine 1: 1-6
    machine 2: 7-13
    machine 3: 14-20

    $ ./edit-orders list examples/two-typists.txt --machine 1 --machines 10
    1: ann-types ann-deletes bob-types bob-bolds bob-gets-typing bob-gets-delete ann-gets-typing ann-gets-bold
    2: ann-types ann-deletes bob-types bob-gets-typing bob-bolds bob-gets-delete ann-gets-typing ann-gets-bold

    $ ./edit-orders identify examples/two-typists.txt examples/failure.log
    2: ann-types ann-deletes bob-types bob-gets-typing bob-bolds bob-gets-delete ann-gets-typing ann-gets-bold

`list` with no options prints every class. Classes and machines count from 1. A number means the
same on every machine that has the same session file, and may change when that file does.

It exits with 1 for a mistake in a session, a log, a done run or a class number, and with 2 for a
wrong command line, a file that can't be read or output that can't be written.

## A session file

| Line | What it says |
|-|-|
| `user ann: a1 a2 a3` | Ann takes these steps, in this order. Write a connection that delivers in order as a user too. |
| `arrivals: x y` | These steps are in nobody's order. Each may happen at any time after its message is sent. |
| `message a1 -> x y` | `a1` sends a message that arrives at `x` and at `y`, which may be any steps. |
| `independent a1 a2 \| bob \| x` | Steps on different sides of a bar can't affect each other. A user's name stands for all their steps. |

Any other two steps are taken to affect each other, and so are two that a user's order or a message
ties together. Lines may come in any order, and a word that begins with `#` starts a comment. A name
is any other word without `:`, `|`, `,` or `->`.

## A log

A log has the names of the steps in the order that they happened, separated by spaces or line
breaks, and may have comments. Write `-` to read it from standard input. `identify` prints the log's
class with that class's representative, or says which step couldn't have happened.

If the run stopped at the failure, add `--partial`. That prints one class that has a schedule which
begins as the log does. If there are several, it says how many on standard error.

## Covering the races

When there are too many classes to test, a few can still try the races together. A *race* is two
steps that aren't independent, and that legal schedules have in both orders. Each of those orders is
an *outcome*. `races` prints a line for each race:

    $ ./edit-orders races examples/two-typists.txt | head -n 3
    ann-types ann-gets-typing
    ann-types ann-gets-bold
    ann-deletes ann-gets-typing

A *combination* is K outcomes that one legal schedule has together, or with fewer than K races, an
outcome of every race. `cover` prints classes that between them have every combination:

    $ ./edit-orders cover examples/two-typists.txt
    1: ann-types ann-deletes bob-types bob-bolds bob-gets-typing bob-gets-delete ann-gets-typing ann-gets-bold
    6: ann-types ann-deletes bob-gets-typing bob-gets-delete bob-types bob-bolds ann-gets-typing ann-gets-bold
    10: ann-types bob-types bob-gets-typing bob-bolds ann-gets-typing ann-gets-bold ann-deletes bob-gets-delete
    19: bob-types ann-gets-typing ann-types ann-deletes bob-gets-typing bob-gets-delete bob-bolds ann-gets-bold
    17: bob-types bob-bolds ann-gets-typing ann-gets-bold ann-types ann-deletes bob-gets-typing bob-gets-delete
    13: ann-types bob-gets-typing bob-types bob-bolds ann-gets-typing ann-gets-bold ann-deletes bob-gets-delete

**A bug that needs more than K outcomes together may be missed.** Every machine picks the same
cover, by the rule in [NOTES.md](NOTES.md), and it isn't always the smallest one.

| Option | What it does |
|-|-|
| `--strength K` | Sets K, which is 2 if it isn't given. |
| `--done FILE` | Gives runs that were already tested, one log on each line, so that only what they miss is covered. A line may begin with a label such as `7:`, and `-` is standard input. It may be repeated, with `-` at most once, and the runs of all its files count. The files are checked in the order given. Without `--partial`, the first line that isn't a whole legal schedule is refused. |
| `--partial` | Lets the runs in every `--done` file stop early, and needs at least one such file. The first line that no legal schedule begins with is still refused. |
| `--machine M --machines N` | Prints only that machine's run of the lines. Give every machine the same strength and done runs. |
| `--no-numbers` | Leaves out the numbers. Use it for a session that's too wide to count. |

A run that stopped early only counts as far as it got: it has an outcome if it took both steps, in
that order. The rest is still to be covered. Don't paste the line from `identify --partial` in its
place, since that line's ending never ran, and would count as tested.

**A done line that was cut off in a name is trusted, if what's left names a step that could come
next.** With steps named `b1` and `b10`, the run `a1 b10` may be cut off as `a1 b1`. `--partial` then
counts `a1` before `b1` as tested, though it never ran. So remove a line that may have been cut off,
or at least its last word.

## Size

Numbers have no limit, and the schedules are counted without being listed. A session with few
classes is numbered quickly, even if it's wide: one edit with 100 independent readers takes 0.2 s,
though 500 take about a minute. Otherwise time and memory grow exponentially with how many steps can
be under way at once, and nothing caps them. When every edit goes to every other user, over
connections that deliver in order:

| Users | Edits each | Classes | `count` takes |
|-|-|-|-|
| 3 | 3 | 554 million | 0.1 s |
| 4 | 2 | 2.4 trillion | 7 s and 0.4 GB |
| 5 | 1 | 2.5 billion | 5 s and 0.3 GB |
| 6 | 1 | | no answer after 150 s and 5 GB |

`count` also counts the schedules, which can be slow even with few classes, if messages tie many
users together until the end. Ten users with five edits each, who all report to one last step, are
too many. `shares --machines 1` then gives the number of classes alone.

*Separate documents* have no user or message that ties them together, and each one's steps are
independent of all the others'. `count` and `shares` count them one at a time, however their lines
are mixed: 300 copies of the sample session take 0.1 s. The order of the `user` and `arrivals` lines
never changes a count, but it still affects the time in two ways:

- `show`, `list`, `identify` and `cover` with numbers search the whole session, since the numbers
  follow that order. Twenty documents with two editors each take 0.01 s if they're written one after
  another, and minutes if the lines are sorted.
- Within a document, it affects `count` and `shares` too. Four users with two edits take four times
  as long if the lines are sorted. One message or dependent pair is enough to make two documents one.

So keep the lines for steps that affect each other together, such as an editor and its connections.

`races` and `cover --no-numbers` don't count the classes. With numbers, `cover` has to, as `show`
does. For the same kind of session:

| Users | Edits each | Races | Strength | Lines | `cover --no-numbers` takes |
|-|-|-|-|-|-|
| 3 | 3 | 81 | 2 | 24 | 0.01 s |
| 3 | 3 | 81 | 3 | 158 | 0.4 s and 0.1 GB |
| 6 | 2 | 360 | 2 | 76 | 0.05 s |
| 8 | 2 | 896 | 2 | 182 | 0.6 s and 0.1 GB |
| 5 | 2 | 200 | 3 | 187 | 8 s and 1.5 GB |
| 6 | 2 | 360 | 3 | 227 | 60 s and 9 GB |

`cover` keeps every combination in memory, so a higher strength soon costs too much, even with few
classes: 36 races take 18 s and 1.1 GB at strength 5. It goes through those that are left for each
line. If the strength is at least the number of races, every class is needed, and `list` is much
quicker.

Done runs cost about the same whether they're whole or short, and alike or not. For three users with
three edits at strength 3, `cover --no-numbers` takes 0.1 to 0.4 s with 20,000 of them. For ten users
with ten edits at strength 1, it takes 0.3 s and 0.25 GB with 10,000.

## What's proved, and what's tested

These are proved for every session file and log.

**Reading.** [src/file_meaning.stet](src/file_meaning.stet) defines what a file's lines say.

- If a session file is accepted, the session has exactly its steps, in their order, and exactly its
  messages. Every step on an `arrivals` line waits for a message, and no line with a misspelled
  keyword is skipped.
- Two steps count as independent exactly when an `independent` line has them, or their users, on
  different sides, and no user's order or message ties them together.
- An accepted session has a legal schedule. The check for a deadlock only refuses one that has none,
  and the steps that it finds do wait for each other in a circle.
- If a log is accepted, its steps are its words, with none dropped or moved.

**Counting and numbering.**

- `count` prints the exact number of legal schedules, and the exact number of classes.
- A representative has every step once, keeps each user's steps in order, and never delivers a
  message before it's sent.
- Two legal schedules get the same number exactly when swaps of independent neighbors connect them.
- Every legal schedule gets a number from 1 to the count of classes, and each such number's
  representative gets that number back.
- `show` prints each number that it's given with that number's representative. It refuses, and
  prints nothing, exactly when one of them doesn't exist.

**Shares.**

- Every number is in exactly one machine's share, and the shares' sizes differ by at most one.
  `shares` prints their ranges.
- `list` prints each number of its share once, in order, with that number's representative.

**Logs.**

- Once a log has been read, `identify` accepts it exactly when it's a legal schedule, and prints its
  class.
- With `--partial`, it accepts it exactly when some legal schedule begins that way. The class that it
  prints has such a schedule. Its count of the classes that fit is exact, but the warning that gives
  that count is only tested.

**Races and covers.**

- `races` prints each race once, in order, and nothing else.
- Every combination is in a class of the cover or in a done run. Each class of the cover has one that
  no done run or earlier line has.
- Each line is a class's representative, and its number is the one that `identify` gives it.
- `cover` prints its machine's share of the lines. If every machine has the same strength and done
  runs, their shares, one after another, are the whole cover.

**Done runs.**

- A run that stopped early only counts for the races in which it took both steps. No way of going on
  could have changed those outcomes.
- If a file is refused, nothing is printed.

The next three are proved for the code that parses a file's text. That `cover` gives it each whole
file and `--partial`, and then uses just the runs that it returns, is only tested.

- The file is accepted exactly when each of its runs is a legal schedule, or with `--partial`, the
  beginning of one.
- Each run's steps are its line's words, with none dropped or moved.
- A file that has only whole runs is read the same with `--partial` as without it.

**No panics or endless loops.** Once its command line has been read, no command panics. Parsing a
file, finding a deadlock or the races, counting, picking a cover, and working out a representative, a
share of the numbers or a log's class all come to an end.

The proofs stop here:

- They don't limit time or memory, and a wide session can run out of both. They also allow the
  library for big numbers to run out of stack, and they rely on the libraries' own claims.
- The rules about what's printed assume that the output can be written.
- The program takes your word for which steps are independent.

The rest is only tested:

- That a file or a log which follows the format is accepted, and which names are allowed.
- That a malformed `user`, `arrivals` or `independent` line is refused, such as one with an unknown
  name.
- The command line, handing each command the right files, options and count, and the exit codes.
- The words and line numbers of messages, including the warning that several classes fit a log, and
  that the numbers in them are printed in full.
- That the counts are the same in whatever order a session's lines come.
- That the search for classes keeps no dead ends, which could far outnumber the classes.
- That a representative is its class's first schedule, and that classes are numbered in that order.
- That a cover's classes are the very ones that the rule for picking names, in that order.
- That it's the first bad file of done runs that's refused, at its first bad line.
- That several done files give the same cover as one file with all their runs, in any order.
- That `--partial` doesn't change the lines that `cover` prints, if all the done runs are whole.

The tests draw session files with users' names, several sides and arrivals, shuffled lines and
deadlocks. Up to 7 steps, they compare the answers with a model that lists every schedule and tries
every swap, and that picks a cover by following the rule word by word. Up to 14, they compare the
counts with a formula, and check which swaps keep a number. Up to 70, they compare each message and
independent pair with the file. They also shuffle the lines of forty separate documents together.
Scripts run the built program on very wide and very long sessions, and with many done runs.
