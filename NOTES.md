# Notes

## Open questions about the spec
None.

## Rules that must always hold
1. Two balls never land on the same beat.
2. The number of balls never changes while I juggle, rewind or improvise.
3. A pattern is refused only if its throws collide, and then I'm shown which ones. Any other pattern
   can be juggled forever.
4. A height is shown as free exactly when I may throw it, and a throw that's refused changes nothing.
5. Rewinding puts every ball back where it was.
6. I'm offered a bridge exactly when both patterns have the same number of balls. It really leads
   from one into the other, and no bridge is shorter.
7. Whatever the toy plans for me can be juggled: a routine, or the way back after I change a throw.
   No way back is shorter.
8. A routine is offered exactly when it's well written, no pattern collides and all have the same
   number of balls. Then it can be juggled forever.
9. It has each of my patterns, in my order, for exactly its number of whole rounds, with only bridges
   between them.
10. In a routine from `r`, no other choice of starts and bridges has fewer bridge throws.
11. A kept pattern has the throws that I made, on the beats where I made them.
12. Looking through suggestions never loses what I typed.
13. From 40 columns up, whenever the heading marks my place, I can see the mark.
14. Help never takes a row that the strip, a collision or the message needs.

## Other rules that a player would notice
- A pattern starts already in the air, as if it had always been going. Beat 1 is as far as she can
  rewind.
- A pattern may be of any length, and spaces in it are ignored. `0` is a pattern with no balls.
- There are no throws above 9, so letters are refused.
- A 0 is a beat with an empty hand. It's the only throw then, and a ball that would land on a
  pattern's 0 counts as a collision.
- Digits that collide are drawn, but can't be juggled. The words name the throws that land on the
  earliest beat that has a collision, and the picture has those in sight.
- A collision is marked only once: those that start in the first round of the digits are red and have
  a cross. So for 543, beat 6 has one, but not beats 9 and 12.
- Changing a throw forgets the later ones. The toy plans the fewest throws that rejoin the pattern in
  time, on the beat where it would have been anyway. She can follow that plan or keep improvising.
- Rewinding keeps the later throws, and so does throwing the height that was already planned.
- The heading marks her place while the booked beats and the next throw are the pattern's, even if
  she typed that throw herself.
- Stepping, rewinding, throwing, keeping or opening a form pauses the playing. A new pattern starts
  paused, and a new routine starts playing.
- `k` keeps her run: every throw from beat 1 to the last one made, whoever chose it, with no repeats
  shortened. It becomes an ordinary single pattern, which ends any routine and drops the later throws,
  even rewound ones. Her beat, her speed and each ball's landing stay as they were.
- `k` keeps a run only if it ends with the same beats ahead booked as on beat 1, by whichever balls.
  Otherwise it only pauses, and names the first of these that's wrong: no throw yet, the throws that
  would collide as the run repeats, another number of balls, or other booked beats. It adds no throws
  to close a run, and refuses even one whose digits `p` accepts, such as `5` from the pattern 3.
- A run's collision is worded as what would happen if the run started again on her beat, since the
  strip goes on showing the planned throws.
- A kept pattern is drawn as if it had always been going too, so the arcs from before beat 1 may
  change. They come down on the same beats.
- In `p` and `b`, her own text, typed or opened with, is one more stop among its field's suggestions,
  after the last and before the first. Each field holds its own until she edits that field or leaves
  the form, and moving the cursor isn't an edit. An empty field adds no stop, and nor does text that's
  exactly one of the field's suggestions at the time.
- `b` joins two patterns exactly as typed, from the end of one to the start of the other. So 3 to 51
  and 3 to 15 have different bridges.
- Every routine bridges from its last pattern back to its first, and loops.
- `r` takes two or more patterns with commas between them. Each may end in `x` and a count of rounds
  from 1 to 99, whose leading zeros are ignored. `X` and `×` are refused, like any other character
  that isn't a digit.
- `r` refuses spaces between two digits anywhere after an entry's `x`, and asks if a comma is missing.
- With no count, a routine repeats a pattern at least twice, and for at least 8 beats.
- `r` may start each pattern on any of its digits, and shows it that way everywhere but in the field.
  Each bridge is the one that `b` gives for the patterns as shown. If several choices have the fewest
  bridge throws, the first pattern starts on the earliest digit that it can, then the second, and so on.
- `r` names the first of these that's wrong: the leftmost bad entry (its digits, then a space in its
  count, then the count's range), one entry alone, or the leftmost entry whose number of balls isn't
  the first's.
- `r` opens with the last routine that she performed from it, as she typed it, whatever she has
  juggled since. ↑ and ↓ do nothing there, since a suggestion would replace the whole routine.
- `r` writes the routine out with long patterns cut short, as in the heading. If it has too many lines
  for the screen, it ends in `…`, so that the preview's strip and the message stay in sight.
- A routine's preview is of the moment when its first pattern ends.
- During a routine, `b` offers its last pattern, as shown, for From.
- Where several bridges are shortest, each throw is the lowest that goes straight to a beat that the
  next pattern needs, or if there's none, the lowest that's free.
- Esc on the first screen leads to the three-ball cascade.
- The juggler is left out on a terminal that's narrower than 68 columns. On a narrow one the beats
  move closer together, so that the highest throw and its landing stay in sight down to 19 columns.
- A single pattern's heading shows the page of digits that has her place, with `…` on each side where
  digits are left out. A page is 50 digits, or as many as fit between two `…`. A pattern of up to 50
  that fits is shown whole.
- From 40 columns up, a routine's heading keeps the current part in sight, then as many later parts as
  fit, and then earlier ones, with `…` on each side where parts are left out. While she's off the
  pattern, that's the part where she would have been.
- The key help wraps between keys. While she juggles, it takes two lines at 80 columns, given room.
- On a short terminal, the arcs, the list of suggestions and a routine's later lines shrink first.
  Then a form's explanation goes, all at once, and then the key help, from its last line up. The keys
  still work. Only with no help left does the strip or a collision lose rows, and then the message.
- Each ball has its own letter and color, and its arc comes down on the beat that it has booked.
- Nothing is saved between runs.
