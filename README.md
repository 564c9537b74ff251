# edit-orders

Counts and numbers the orders in which collaborators' edits can be sent and received. Orders that
differ only by swaps of independent neighbors are one *class*, so you only have to test one of each.

Build it with `stet build -o edit-orders`, and try it on [a sample session](examples/two-typists.txt):

    $ ./edit-orders count examples/two-typists.txt
    schedules: 280
    classes: 20

    $ ./edit-orders show examples/two-typists.txt 7
    7: ann-types bob-types bob-bolds bob-gets-typing ann-gets-typing ann-deletes bob-gets-delete ann-gets-bold

    $ ./edit-orders shares examples/two-typists.txt --machines 3
    machine 1: 1-6
    machine 2: 7-13
    machine 3: 14-20

    $ ./edit-orders list examples/two-typists.txt --machine 1 --machines 10
    1: ann-types ann-deletes bob-types bob-bolds bob-gets-typing bob-gets-delete ann-gets-typing ann-gets-bold
    2: ann-types ann-deletes bob-types bob-gets-typing bob-bolds bob-gets-delete ann-gets-typing ann-gets-bold

    $ ./edit-orders identify examples/two-typists.txt examples/failure.log
    2: ann-types ann-deletes bob-types bob-gets-typing bob-bolds bob-gets-delete ann-gets-typing ann-gets-bold

`list` with no options prints every class. Classes and machines count from 1. A number means the
same on every machine that has the same session file, and may change when that file does.

It exits with 1 for a mistake in a session, a log or a class number, and with 2 for a wrong command
line, a file that can't be read or output that can't be written.

## A session file

| Line | What it says |
|-|-|
| `user ann: a1 a2 a3` | Ann takes these steps, in this order. Write a connection that delivers in order as a user too. |
| `arrivals: x y` | These steps are in nobody's order. Each may happen at any time after its message is sent. |
| `message a1 -> x y` | `a1` sends a message that arrives at `x` and at `y`, which may be any steps. |
| `independent a1 a2 \| bob \| x` | Steps on different sides of a bar can't affect each other. A user's name stands for all their steps. |

Any other two steps are taken to affect each other, and so are two that a user's order or a message
ties together. Lines may come in any order, and a word that begins with `#` starts a comment. A name
is any other word without `:`, `|`, `,` or `->`.

## A log

A log has the names of the steps in the order that they happened, separated by spaces or line
breaks, and may have comments. Write `-` to read it from standard input. `identify` prints the log's
class with that class's representative, or says which step couldn't have happened.

If the run stopped at the failure, add `--partial`. That prints one class that has a schedule which
begins as the log does. If there are several, it says how many on standard error.

## Size

Numbers have no limit, and the schedules are counted without being listed. Time and memory still
grow exponentially with how many steps can be under way at once. When every edit goes to every
other user, three users with three edits each (554 million classes) take 0.1 s. Four users with two
edits each (2.4 trillion classes) take about 20 s and 1.4 GB.

## What's proved, and what's tested

These are proved for every session, once its file has been read:

- A representative has every step once, keeps each user's steps in order, and never delivers a
  message before it's sent.
- Two legal schedules get the same number exactly when swaps of independent neighbors connect them.
- Every legal schedule gets a number from 1 to the count of classes, and each such number's
  representative gets that number back. So the count of classes is exact.
- A log that isn't a legal schedule gets no number. With `--partial`, the class that's found has a
  legal schedule which begins as the log does.
- Every number is in exactly one machine's share, and the shares' sizes differ by at most one.

The proofs are about the answers that the program gives. They don't show that it always finishes.

The rest is only tested: reading session files and logs, finding deadlocks, the command line and
what it prints (including that `list` goes through all of a share), the count of legal schedules,
and that `--partial` accepts every possible beginning and counts the classes that fit. The tests
compare the counts and the numbering with a model that lists every schedule of a small session and
tries every swap.

The program takes your word for which steps are independent.
