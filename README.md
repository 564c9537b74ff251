# edit-orders

A bug in a shared editor may only appear when the users' edits are sent and received in one
particular order. This command helps the editor's developers to test every order that matters in a
short session, without testing the same thing twice.

You write down each user's steps, the messages between them, and which steps can't affect each
other. An order of all the steps is a *schedule*. It's *legal* if it keeps each user's steps in order
and delivers no message before it's sent. Legal schedules that differ only by swaps of independent
neighbors are one *class*, so you only have to test one of them, the class's *representative*.
`edit-orders` counts and numbers the classes, prints their representatives for your tests to run, and
finds the class of a run that failed.

## A first run

Build the program with `stet build -o edit-orders`. It comes with a sample session:

    $ cat examples/two-typists.txt
    # Ann and Bob each make two edits, and every edit is sent to the other.
    user ann: ann-types ann-deletes
    user bob: bob-types bob-bolds

    # Each connection delivers in order, so it's written as a user too.
    user to-bob: bob-gets-typing bob-gets-delete
    user to-ann: ann-gets-typing ann-gets-bold

    message ann-types   -> bob-gets-typing
    message ann-deletes -> bob-gets-delete
    message bob-types   -> ann-gets-typing
    message bob-bolds   -> ann-gets-bold

    # What happens in Ann's editor can't affect what happens in Bob's, except by a message.
    independent ann to-ann | bob to-bob

Its 280 legal schedules fall into 20 classes:

    $ ./edit-orders count examples/two-typists.txt
    schedules: 280
    classes: 20

`list` prints each class's number and representative, and those are the orders to test:

    $ ./edit-orders list examples/two-typists.txt | head -n 3
    1: ann-types ann-deletes bob-types bob-bolds bob-gets-typing bob-gets-delete ann-gets-typing ann-gets-bold
    2: ann-types ann-deletes bob-types bob-gets-typing bob-bolds bob-gets-delete ann-gets-typing ann-gets-bold
    3: ann-types ann-deletes bob-types bob-gets-typing bob-gets-delete bob-bolds ann-gets-typing ann-gets-bold

To divide the work among test machines, give each one its own `--machine`. `shares` says which
numbers each will get:

    $ ./edit-orders shares examples/two-typists.txt --machines 3
    machine 1: 1-6
    machine 2: 7-13
    machine 3: 14-20

    $ ./edit-orders list examples/two-typists.txt --machine 1 --machines 3 | wc -l
    6

When a run fails, `identify` finds the class of [its log](examples/failure.log), and `show` prints
any class again by its number:

    $ ./edit-orders identify examples/two-typists.txt examples/failure.log
    2: ann-types ann-deletes bob-types bob-gets-typing bob-bolds bob-gets-delete ann-gets-typing ann-gets-bold

    $ ./edit-orders show examples/two-typists.txt 7
    7: ann-types bob-types bob-bolds bob-gets-typing ann-gets-typing ann-deletes bob-gets-delete ann-gets-bold

Classes and machines count from 1. A number means the same on every machine that has the same
session file, and may change when that file does.

**Use `list` if you can afford to test every class,** since it leaves none out. **Use `cover` if there
are too many.** It picks a few classes that are enough to find a bug which depends on the order of
just one or two pairs of steps. Three users with three edits each have 554 million classes, and a
cover of 24.

The program exits with 1 for a mistake in a session, a log, a done run or a class number, and with 2
for a wrong command line, a file that can't be read or output that can't be written. **An option
other than `--done` that's given twice takes its last value, with no warning.**

## A session file

| Line | What it says |
|-|-|
| `user ann: a1 a2 a3` | Ann takes these steps, in this order. Write a connection that delivers in order as a user too. |
| `arrivals: x y` | These steps are in nobody's order. Each may happen at any time after its message is sent. To give an arrival a fixed place, put it on a `user` line instead. |
| `message a1 -> x y` | `a1` sends a message that arrives at `x` and at `y`, which may be any steps. |
| `independent a1 a2 \| bob \| x` | Steps on different sides of a bar can't affect each other. A user's name stands for all their steps. |

Any other two steps are taken to affect each other. So are two that a user's order or a message ties
together, even if they're called independent. Lines may come in any order, and a word that begins
with `#` starts a comment. A name is any other word without `:`, `|`, `,` or `->`.
[NOTES.md](NOTES.md) has the finer rules.

## A log

A log has the names of the steps in the order that they happened, separated by spaces or line
breaks, and may have comments. Write `-` to read it from standard input. `identify` prints the log's
class with that class's representative, or says which step couldn't have happened.

A log that stops early is refused, so that one which was cut short can't pass for a whole one. If the
run stopped at the failure, add `--partial`. That prints one class that has a schedule which begins as
the log does. If there are several, it says how many on standard error.

## Covering the races

A *race* is two steps that aren't independent, and that legal schedules have in both orders. Each of
those orders is an *outcome*. `races` prints a line for each race:

    $ ./edit-orders races examples/two-typists.txt | head -n 3
    ann-types ann-gets-typing
    ann-types ann-gets-bold
    ann-deletes ann-gets-typing

A *combination* is K outcomes that one legal schedule has together, or with fewer than K races, an
outcome of every race. `cover` prints classes that between them have every combination:

    $ ./edit-orders cover examples/two-typists.txt
    1: ann-types ann-deletes bob-types bob-bolds bob-gets-typing bob-gets-delete ann-gets-typing ann-gets-bold
    6: ann-types ann-deletes bob-gets-typing bob-gets-delete bob-types bob-bolds ann-gets-typing ann-gets-bold
    10: ann-types bob-types bob-gets-typing bob-bolds ann-gets-typing ann-gets-bold ann-deletes bob-gets-delete
    19: bob-types ann-gets-typing ann-types ann-deletes bob-gets-typing bob-gets-delete bob-bolds ann-gets-bold
    17: bob-types bob-bolds ann-gets-typing ann-gets-bold ann-types ann-deletes bob-gets-typing bob-gets-delete
    13: ann-types bob-gets-typing bob-types bob-bolds ann-gets-typing ann-gets-bold ann-deletes bob-gets-delete

**A bug that needs more than K outcomes together may be missed.** Every machine picks the same
cover, by the rule in [NOTES.md](NOTES.md), and it isn't always the smallest one.

| Option | What it does |
|-|-|
| `--strength K` | Sets K, which is 2 if it isn't given. |
| `--done FILE` | Gives *done runs*, which were already tested, one log on each line, so that only what they miss is covered. A line may begin with a label such as `7:`, and `-` is standard input. It may be repeated, with `-` at most once, and the runs of all its files count. The files are checked in the order given. Without `--partial`, the first line that isn't a whole legal schedule is refused. |
| `--partial` | Lets the runs in every `--done` file stop early, and needs at least one such file. The first line that no legal schedule begins with is still refused. |
| `--machine M --machines N` | Prints only that machine's run of the lines. Give every machine the same strength and done runs. |
| `--no-numbers` | Leaves out the numbers. Use it for a session that's too wide to count. |

A run that stopped early only counts as far as it got: it has an outcome if it took both steps, in
that order. The rest is still to be covered. Don't paste the line from `identify --partial` in its
place, since that line's ending never ran, and would count as tested.

**A done line that was cut off in a name is trusted, if what's left names a step that could come
next.** With steps named `b1` and `b10`, the run `a1 b10` may be cut off as `a1 b1`. `--partial` then
counts `a1` before `b1` as tested, though it never ran. So remove a line that may have been cut off,
or at least its last word.

## Time and memory

Numbers have no limit, and no session or strength is refused for its size. But time and memory grow
exponentially with how many steps can be under way at once, and **a command that needs too much runs
until memory is gone.** In the tables below, every edit goes to every other user, over connections
that deliver in order.

### Counting and numbering

Every command but `races` and `cover --no-numbers` has to count or number the classes first.

| Users | Edits each | Classes | `count` takes |
|-|-|-|-|
| 3 | 3 | 554 million | 0.1 s |
| 4 | 2 | 2.4 trillion | 7 s and 0.4 GB |
| 5 | 1 | 2.5 billion | 5 s and 0.3 GB |
| 6 | 1 | | no answer after 150 s and 5 GB |

- **A wide session can be slow even with few classes.** One edit with 100 independent readers takes
  0.2 s to number, but with 500 it takes about a minute.
- **`count` can take gigabytes without answering on a session with one class,** because it counts the
  schedules too. That can happen even if only one user sends anything. Two edits to 24 independent
  readers are too many, and so are ten edits to eight. So are ten users with five edits each, who all
  report to one last step. `shares --machines 1` gives the number of classes alone, and answers these
  at once.
- **A refusal may never come.** `identify` numbers the classes before it refuses a log that's illegal
  or stops early, and `show` does before it refuses a number. So neither refuses on a session that's
  too wide to number, such as four users with three edits each. `cover --done` refuses such a run at
  once.

### The order of the lines

The order of the `user` and `arrivals` lines never changes a count, but it affects the time. **Keep
the lines for steps that affect each other together,** such as an editor and its connections. Four
users with two edits take four times as long if the lines are sorted.

The exception is *separate documents*, which no user, message or dependent pair of steps ties
together. `count` and `shares` count them one at a time, however their lines are mixed, so 300 copies
of the sample session take 0.1 s. But one message or dependent pair makes two documents one. And
`show`, `list`, `identify` and `cover` with numbers always search the whole session, since the numbers
follow the order of its lines. For them, twenty documents with two editors each take 0.01 s if they're
written one after another, and minutes if the lines are sorted.

### Covers

| Users | Edits each | Races | Strength | Lines | `cover --no-numbers` takes |
|-|-|-|-|-|-|
| 3 | 3 | 81 | 2 | 24 | 0.01 s |
| 3 | 3 | 81 | 3 | 158 | 0.4 s and 0.1 GB |
| 6 | 2 | 360 | 2 | 76 | 0.05 s |
| 8 | 2 | 896 | 2 | 182 | 0.6 s and 0.1 GB |
| 5 | 2 | 200 | 3 | 187 | 8 s and 1.5 GB |
| 6 | 2 | 360 | 3 | 227 | 60 s and 9 GB |

`cover` keeps every combination in memory, so a higher strength soon costs too much, even with few
classes: 36 races take 18 s and 1.1 GB at strength 5. It goes through those that are left for each
line. If the strength is at least the number of races, every class is needed, and `list` is much
quicker.

Done runs cost about the same whether they're whole or short, and alike or not. For three users with
three edits at strength 3, `cover --no-numbers` takes 0.1 to 0.4 s with 20,000 of them. For ten users
with ten edits at strength 1, it takes 0.3 s and 0.25 GB with 10,000.

## What's proved

These hold for every session file and log.

**Reading.** [src/file_meaning.stet](src/file_meaning.stet) defines what a file's lines say.

- If a session file is accepted, the session has exactly its steps, in their order, and exactly its
  messages. Every step on an `arrivals` line waits for a message, and no line with a misspelled
  keyword is skipped.
- Two steps count as independent exactly when an `independent` line has them, or their users, on
  different sides, and no user's order or message ties them together.
- An accepted session has a legal schedule. The check for a deadlock only refuses one that has none,
  and the steps that it finds do wait for each other in a circle.
- If a log is accepted, its steps are its words, with none dropped or moved.

**Counting and numbering.**

- `count` prints the exact number of legal schedules, and the exact number of classes.
- A representative has every step once, keeps each user's steps in order, and never delivers a
  message before it's sent.
- Two legal schedules get the same number exactly when swaps of independent neighbors connect them.
- Every legal schedule gets a number from 1 to the count of classes, and each such number's
  representative gets that number back.
- `show` prints each number that it's given with that number's representative. It refuses, and
  prints nothing, exactly when one of them doesn't exist.

**Shares.**

- Every number is in exactly one machine's share, and the shares' sizes differ by at most one.
  `shares` prints their ranges.
- `list` prints each number of its share once, in order, with that number's representative.

**Logs.**

- Once a log has been read, `identify` accepts it exactly when it's a legal schedule, and prints its
  class.
- With `--partial`, it accepts it exactly when some legal schedule begins that way. The class that it
  prints has such a schedule. The count of the classes that fit is worked out exactly.

**Races and covers.**

- `races` prints each race once, in order, and nothing else.
- Every combination is in a class of the cover or in a done run. Each class of the cover has one that
  no done run or earlier line has.
- Each line is a class's representative, and its number is the one that `identify` gives it.
- `cover` prints its machine's share of the lines. If every machine has the same strength and done
  runs, their shares, one after another, are the whole cover.

**Done runs.**

- A run that stopped early only counts for the races in which it took both steps. No way of going on
  could have changed those outcomes.
- If a file is refused, nothing is printed.
- The parser of done runs accepts a text exactly when each of its runs is a legal schedule, or if runs
  may stop early, the beginning of one. Each run's steps are its line's words, with none dropped or
  moved. It reads a text of whole runs the same way whether or not runs may stop early.

**No panics or endless loops.** Once its command line has been read, no command panics. Parsing a
file, finding a deadlock or the races, counting, picking a cover, and working out a representative, a
share of the numbers or a log's class all come to an end.

The proofs have these limits:

- They don't limit time or memory, and a wide session can run out of both. They also allow the
  library for big numbers to run out of stack, and they rely on the libraries' own claims.
- The rules about what's printed assume that the output can be written.
- The program takes your word for which steps are independent.

## What's only tested

- A file or a log that follows the format is accepted, and just the right names are allowed.
- A malformed `user`, `arrivals` or `independent` line is refused, such as one with an unknown name.
- The command line is read correctly, each command gets the right files and options, and the exit
  codes are right.
- Messages have the right words and line numbers, and their numbers are printed in full. That includes
  the warning that says how many classes fit a log.
- The counts are the same in whatever order a session's lines come.
- The search for classes keeps no dead ends, which could far outnumber the classes.
- A representative is its class's first schedule, and classes are numbered in that order.
- A cover's classes are the very ones that the rule for picking names, in that order.
- `cover` gives the parser of done runs each whole file and `--partial`, and then uses just the runs
  that it returns.
- It's the first bad file of done runs that's refused, at its first bad line.
- Several done files give the same cover as one file with all their runs, in any order.
- `--partial` doesn't change the lines that `cover` prints, if all the done runs are whole.

The tests draw session files with users' names, several sides and arrivals, shuffled lines and
deadlocks. Up to 7 steps, they compare the answers with a model that lists every schedule and tries
every swap, and that picks a cover by following the rule word by word. Up to 14, they compare the
counts with a formula, and check which swaps keep a number. Up to 70, they compare each message and
independent pair with the file. They also shuffle the lines of forty separate documents together.
Scripts run the built program on very wide and very long sessions, and with many done runs.

To check it all, run `stet prove --thorough` and `stet test --thorough --scripts`.
