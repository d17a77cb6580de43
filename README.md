# Juggling Beat by Beat

This is a terminal toy for learning how juggling patterns work. Jugglers write a pattern as digits,
each of which says how many beats pass before that ball is thrown again. You type a pattern, and step
its colored balls through their arcs above a strip of the beats where they will land. You can rewind,
change a throw, and find the throws that lead from one pattern into another.

## Juggle a pattern
Build the toy and start it, in a terminal of 80 columns by 24 rows.

    stet build
    tmp/main

Type `531`, press Enter, and then press → twice to make two throws. This strip appears under the arcs.

    lands        A   B   C   ·   B   A   ·   ·   ·   ·   ·   ·
     free                    1   ×   ×   4   5   6   7   8   9
    throw        5   3   1   5   3   1   5   3   1   5   3   1
     beat        1   2   3   4   5   6   7   8   9  10  11  12

The message below it says `Beat 3: C goes to beat 4 with a 1.`

- The `lands` row shows which ball has booked each beat. You threw A with a 5 on beat 1, so it has
  booked beat 6.
- The `free` row shows each height that you can throw now, under the beat where it would land. An ×
  is a beat that's taken.
- The `throw` row shows the throws that are made and planned. Those that you choose are yellow, a way
  back to the pattern is cyan, and a bridge is magenta.

Press ← to take a throw back, Space to play or pause, `+` and `-` to change the speed, and `q` to quit.

## Other things to try
- **See a collision.** Press `p` for a new pattern, and type `543`. All three throws land on beat 6,
  so they're drawn in red and can't be juggled.
- **Change a throw, or improvise.** On any beat, press a digit from the `free` row. In the pattern
  `3`, throw a `5`, and the toy plans `2 2` to get back. Follow that with →, or keep throwing.
- **Keep a run.** Start the pattern `3`, type `531441` to make those throws, and press `k`. They
  become the pattern. A run can only be kept if it ends with the same beats ahead booked as on beat 1,
  by whichever balls.
- **Find a bridge.** While juggling `3`, press `b` and type `51`. The bridge is `4`, and the one back
  is `2`. Enter performs them as a routine, which loops.
- **Make a routine.** Press `r` and type `3x4, 15x3, 441`, where an `x` gives a count of rounds. The
  toy starts each pattern on the digit that needs the fewest bridge throws in all, so `15` becomes `51`.

While you type for `p` or `b`, ↑ and ↓ go through well-known patterns. Tab moves between fields, and
Esc goes back. Spaces are ignored, so `531 441` is one pattern. The exception is between the digits of
a count: `3x2 3` is refused, and you're asked whether a comma is missing.

## Limits
The toy looks best at 80 by 24 or larger, in a font that has Braille dots. The strip needs 19 columns,
and the heading needs 40 to be sure of showing your place.

A short terminal gives up its help first. At 80 columns, 10 rows are checked to show the fields, the
strip and the whole message on each kind of screen. At 19 columns, 12 rows do that for a message of up
to four lines, and a longer one needs more.

A very long routine is slow to type. Ten varied patterns of 200 digits, at 99 rounds each, were
measured by hand at 40 to 60 ms a key.

## What's proved
The proofs are about the rules below, and not about reading your keys or drawing the screen. None of
them rests on a check that's made as the toy runs, though its counts and its drawing have the usual
checks for overflow and for an index that's out of range.

**Patterns**
- Two balls never land on the same beat, and you always have as many balls as the pattern has.
- A row of digits is accepted exactly when none of its throws collide, and then it can be juggled
  forever. Otherwise the toy finds every collision that starts in its first round, and no false ones.

**Throwing, rewinding and keeping**
- Your throw is accepted exactly when it's possible: a ball has to go to a beat that no other has
  booked, and an empty hand has to throw a 0. Every throw that the toy plans is possible too.
- After a changed throw, the toy plans the fewest throws that rejoin the pattern at the place that it
  would have reached anyway.
- Rewinding puts every ball where it was. Stepping, rewinding and throwing the planned height all
  keep the later throws.
- A run is kept exactly when it has a throw, doesn't collide as it repeats, and your balls have booked
  just the beats that it needs to start again. Its throws, on their beats, are then the whole plan,
  and no ball moves.
- A refused throw or run leaves the juggling as it was.

**Bridges and routines**
- A bridge is found exactly when two patterns have the same number of balls. It leads from the end of
  one into the start of the other, and no shorter bridge does.
- Patterns make a routine exactly when there are two or more, all with the same number of balls. It
  never collides. It has each pattern in your order for exactly its rounds, followed only by the bridge
  that `b` gives into the next, or from the last into the first.
- `b` keeps the patterns as typed, and gives each two rounds, or as many more as it takes to last 8
  beats. `r` changes only the digit that each starts on, and no other choice has fewer bridge throws.

**Choices for the screen**
- Going through suggestions never changes the text that a field holds as yours. If that isn't empty
  and no suggestion is there twice, a step away and a step back shows it again.
- The digits chosen for a single pattern's heading include your place, and fit with their `…` if they
  have three columns or more.
- Help gets no more rows than were counted as spare, and a form's explanation gets none unless all the
  help fits.

## What's only tested
- **Keys and typing.** Tests cover what each key does, what each form opens with, the order of the
  suggestions, and reading your text, with a routine's commas and counts, into patterns and rounds.
- **The screen.** Tests read back the strip, the arcs, the juggler, the heading and the colors,
  including whose each throw is. They also check what stays in sight on narrow and short terminals,
  and so the counting of spare rows.
- **The messages.** Tests check their words, and which collision, mistake or reason is named.
- **Runs.** Tests check that the runs which are kept are just those that you could go on repeating,
  and that they end with the beats booked as on beat 1.
- **Ties.** Tests check that equally short bridges and equally good starts are chosen by the rules
  under "Ties" in NOTES.md.
- **Large inputs.** test/run.stet types a 99,000-digit pattern, a run of 3,000 throws and ten patterns
  of 200 digits into the built program.

The proved rules are also compared with slow, plain models, such as a breadth-first search for bridges.
To check everything, run `stet prove --thorough` and then `stet test --thorough --scripts`.

## The code
NOTES.md has the toy's other rules. The modules are in src/, and the longer proofs are in the files
that end in _lemmas.stet.

| Job | Modules |
|-|-|
| The rules of juggling, which know nothing of the screen | schedule, pattern, bridge, routine, performance |
| Reading a typed routine, and searching for its best starts | notation, joining, tour |
| The terminal, the toy's state and its keys | main, app, view |
| A form's fields, judging their text, and what's drawn for it | forms, field, verdict, picture |
| The well-known patterns | repertoire |
| Sharing out the screen's rows, the top line, and the words of the message | layout, heading, messages |
| A routine's parts in a row, and breaking lines between phrases | outline, wrapping |
| The picture of a performance | stage, strip, juggler |
| The picture of a collision | collision |
| What both pictures are drawn with | framing, axis, arcs, plot, palette |

A module's tests are in the .tests file beside it, and keeping.tests follows `k` through the whole toy.
They share helpers.tests, which has samples and plain models, and toy.tests, which presses the toy's
keys and reads its screen.
