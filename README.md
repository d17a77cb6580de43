# Juggling Beat by Beat

A terminal toy that steps through juggling patterns written as digits. Each digit says how many beats
pass before that ball is thrown again. Colored balls fly through their arcs above a strip of booked
landing beats, beside a juggler who throws them.

    stet build
    tmp/main

It looks best at 80 by 24 or larger, in a font that has Braille dots. A short terminal gives up a
form's explanation and then the key help, to keep the juggling in sight. The least height that's
checked to show the fields, the strip and the whole message on each kind of screen is 10 rows, at 80
columns. At 19 columns, 12 rows do that for a message of up to four lines. A longer one needs more.

## Things to try
- **Step through a pattern.** Type `531` and Enter. → makes a throw, ← takes it back, and Space plays.
- **See a collision.** Press `p` and type `543`. All three throws land on beat 6, and are drawn in red.
- **Change a throw, or improvise.** Rewind to any beat, and press a digit from the `free` row. In the
  pattern `3`, throw a `5`, and the toy plans `2 2` to get back. Follow it with →, or keep throwing.
- **Keep a run.** In the pattern `3`, throw `5 3 1 4 4 1` and press `k`. Your throws from beat 1 become
  the pattern `531441`. To repeat, a run has to end with the beats ahead booked as they were on beat 1.
  If yours doesn't, the message says what's wrong, and you can throw on or rewind.
- **Find a bridge.** While juggling `3`, press `b` and type `51`. The bridge is `4`, and the one back is
  `2`. Enter performs the whole routine.
- **Make a routine.** Press `r` and type `3x4, 15x3, 441`, where an `x` gives a count of rounds. The toy
  starts each pattern on the digit that needs the fewest bridge throws in all, so `15` becomes `51`.
  Only a comma ends a pattern, so `531 441` is one pattern. Spaces are ignored, except between the
  digits of a count: `3x2 3` is refused, since a comma is probably missing.

`+` and `-` change the speed, and `q` quits. While you type for `p` or `b`, ↑ and ↓ go through
well-known patterns, and back to your own text. Tab moves between fields, and Esc goes back.

| Row of the strip | What it shows |
|-|-|
| lands | The ball that has booked the beat, or a dot |
| free | Each height that you can throw now, under the beat where it would land. × is taken |
| throw | The throws made and planned. Yours are yellow, the way back is cyan, and a bridge is magenta |

## What's proved
The proofs cover the juggling itself, and the three small choices at the end of this list. Reading your
keys and drawing the screen are only tested.
- Two balls never land on the same beat.
- You always have as many balls as the pattern has, however you step, rewind, throw and keep.
- A row of digits is accepted exactly when none of its throws collide, and then it can be juggled
  forever. If it's refused, the toy finds every collision that starts in its first round, and no
  false ones.
- Your throw is accepted exactly when it's possible: a ball in the hand has to go to a beat that no
  other has booked, and an empty hand has to throw a 0. A refused throw leaves the juggling as it was.
- Every throw that's made or planned is possible on its beat, the way back included.
- After you change a throw, the toy plans a way back, and then the pattern. You rejoin the pattern at
  the place that it would have reached anyway, and no fewer throws could do that.
- Stepping, rewinding and throwing the planned height keep all the planned throws.
- Rewinding puts every ball where it was, however far back you go.
- A kept pattern has the throws that you made, on the beats where you made them, and only its throws
  are planned after that. Keeping moves no ball, on your beat or on any that you rewind to.
- A run of one or more throws is kept exactly when it doesn't collide as it repeats, and your balls
  have booked just the beats that it needs to start again. A refused run leaves the juggling as it was.
- A bridge is found exactly when two patterns have the same number of balls. Its throws lead from
  the end of one into the start of the other, and no shorter bridge does.
- Patterns make a routine exactly when there are two or more, and all have the same number of balls.
  It never collides, however often it goes round.
- A routine has each of your patterns, in your order, for exactly its number of whole rounds. After
  each comes only the bridge that `b` gives into the next, and from the last into the first. `b` keeps
  the patterns as typed, and `r` changes only the digit that each starts on.
- In a routine from `r`, no other choice of starts and bridges has fewer bridge throws.
- `b` gives each pattern the usual number of rounds: two, or as many more as it takes to last 8 beats.
- Going through suggestions never changes the text that a field holds as yours. If that isn't empty,
  one step away from it and one step back restores it exactly, so long as no suggestion is there twice.
- The digits that are chosen for a single pattern's heading include your place. Given three columns or
  more, they fit with their `…`.
- Help is given no more rows than are spare, and the explanation has none unless all the help fits.
  Counting the spare rows is only tested.

## What's checked as it runs
No rule above rests on such a check. The toy still checks each throw as it's made and each routine as
it's put together, and those checks are proved never to fail. Its counts and its drawing have the
usual checks for overflow and for an index that's out of range.

## What's only tested
- Reading what you type and handing it to the rules, and what each key does: pausing, speed, and
  stopping a rewind at beat 1. That includes a routine's commas and counts, giving the usual rounds
  to a pattern with no count, which mistake is named, and what its form opens with. It also includes
  that `k` ends a routine, and what `b` and `r` offer after it.
- The order of a field's stops, that going round them always passes your own text, and that no
  suggestion is there twice.
- Everything on the screen. The strip and the arcs are read cell by cell after generated moves, to
  check that each height, letter and arc is at its beat. The strip and a collision are checked to be
  in sight from 19 columns up. There are also tests of the colors, of each ball's path in the
  juggler's hands, of the heading's mark and of the messages. Your place in a pattern, and a
  routine's current part, are checked to be in sight from 40 columns up. What gives way on a short
  terminal is checked at each height, from 19 columns up.
- Which collision you're told of, and the reason that's given for a refused throw or run.
- That the runs which are kept are just those that you could go on repeating, and that they end with
  the beats booked as on beat 1.
- Which throws are marked as yours or as a bridge, and which ball each arc belongs to.
- That the bridge chosen among several shortest is the one that NOTES.md describes, and that
  the starts chosen on a tie are too.
- That ten patterns of 200 digits get an answer. Its speed was only measured by hand: about 40 ms a key
  for very varied patterns, at 99 rounds each.

Stepping, rewinding and improvising are also compared with a plain history of landings, the ways back
and the bridges with a breadth-first search, and a routine's starts with trying them all.

## The code
The rules are in src/schedule.stet, pattern.stet, bridge.stet, routine.stet and performance.stet,
which know nothing of the screen. notation.stet reads a typed routine, and joining.stet chooses its
starts, by the search in tour.stet. Their longer proofs are in the files that end in _lemmas.stet.
src/app.stet has the toy's state, and src/view.stet its keys and the way into the modules that draw.
field.stet holds your text among the suggestions, and layout.stet shares out a screen's rows.
