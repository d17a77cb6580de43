# Notes

## Rules that must always hold
1. Two balls never land on the same beat.
2. The number of balls never changes while I juggle, rewind or improvise.
3. A pattern is refused only if its throws collide, and then I'm shown which ones. Any other pattern
   can be juggled forever.
4. A height is shown as free exactly when I may throw it, and a throw that's refused changes nothing.
5. Rewinding puts every ball back where it was.
6. I'm offered a bridge exactly when both patterns have the same number of balls. It really leads
   from one into the other, and no bridge is shorter.
7. Whatever the toy plans for me can be juggled: a routine, or the way back after I change a throw.
   No way back is shorter.
8. A routine is offered exactly when it's well written, no pattern collides and all have the same
   number of balls. Then it can be juggled forever.
9. It has each of my patterns, in my order, for exactly its number of whole rounds, with only bridges
   between them.
10. In a routine from `r`, no other choice of starts and bridges has fewer bridge throws.
11. A kept pattern has the throws that I made, on the beats where I made them.
12. Looking through suggestions never loses what I typed.
13. From 40 columns up, whenever the heading marks my place, I can see the mark.
14. Help never takes a row that the strip, a collision or the message needs.

## Other rules that a player would notice
### Patterns and collisions
- A pattern starts already in the air, as if it had always been going, and beat 1 is as far as she can
  rewind. A kept one is drawn that way too, so its arcs from before beat 1 may change.
- A pattern may be of any length. There are no throws above 9, so letters are refused.
- Nothing is saved between runs.
- A 0 is a beat with an empty hand, so a ball that would land on one collides. `0` is a pattern with
  no balls.
- The words for a collision name the throws that land on the earliest beat that has one, and the
  picture has those in sight. Only collisions that start in the first round are red and have a cross,
  so for 543, beat 6 has one, but not beats 9 and 12.

### Juggling
- Changing a throw forgets the later ones.
- Stepping, rewinding, throwing, `k` and opening a form all pause the playing. A new pattern starts
  paused, and a new routine starts playing.
- `k` keeps every throw from beat 1 to the last one made, whoever chose it, and neither shortens
  repeats nor adds throws. The run becomes a single pattern, which ends any routine and drops the
  later throws, even rewound ones. She carries on from the same beat, at the same speed.
- When `k` refuses a run, it names the first of these that's wrong: no throw yet, a collision (worded
  as what would happen if the run started again on her beat), another number of balls, or other booked
  beats. So it refuses some digits that `p` accepts, such as `5` from the pattern 3.

### Forms
- In `p` and `b`, her own text, typed or opened with, is one more stop among its field's suggestions,
  after the last and before the first, unless it's empty or is exactly one of them at the time. Each
  field holds its own until she edits that field or leaves the form. Moving the cursor isn't an edit.
  `r` has no suggestions.
- `b` opens with her pattern in From, or during a routine with its last pattern, as shown. `r` opens
  with the last routine that she performed from it, as she typed it, whatever she has juggled since.
- Esc on the first screen leads to the three-ball cascade.
- A count in `r` follows a lowercase `x`, and is from 1 to 99, with any leading zeros ignored. With no
  count, a pattern gets as many rounds as `b` would give it.
- `r` names the first of these that's wrong: the leftmost bad entry (its digits, then a space between
  two digits anywhere after its `x`, then the count's range), one entry alone, or the leftmost entry
  whose number of balls isn't the first's.
- A pattern that `r` starts on another digit is shown that way everywhere but in the field.
- A routine's preview is of the moment when its first pattern ends. `r` also writes the routine out,
  with long patterns cut short as in the heading, and ends it in `…` if it has too many lines.

### Ties
- Where several bridges are shortest, each throw is the lowest that goes straight to a beat that the
  next pattern needs, or if there's none, the lowest that's free.
- If several choices of starts in `r` have the fewest bridge throws, the first pattern starts on the
  earliest digit that it can, then the second, and so on.

### The screen
- Each ball has its own letter and color, and its arc comes down on the beat that it has booked.
- The heading marks her place while the booked beats and the next throw are the pattern's, even if
  she typed that throw herself.
- The heading shows her place, or where she would have been, with `…` on each side where something is
  left out. For a routine, that's the current part, then as many later parts as fit, and then earlier
  ones. For a single pattern, it's a page of 50 digits, or of as many as fit between two `…`, and a
  pattern of up to 50 that fits is shown whole.
- The juggler is left out on a terminal that's narrower than 68 columns. On a narrow one the key help
  wraps between keys, and the beats move closer together, so that the highest throw and its landing
  stay in sight down to 19 columns.
- On a short terminal, the arcs, the list of suggestions and a routine's later lines shrink first.
  Then a form's explanation goes, all at once, and then the key help, from its last line up. The keys
  still work. Only with no help left does the strip or a collision lose rows, and then the message.
