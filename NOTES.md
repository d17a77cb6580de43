# Notes

## Open questions about the spec
- **What happens to the later throws when she changes one?** One throw can't change alone without a
  collision. The toy forgets what came after it, and plans the fewest throws that rejoin the pattern
  in time, on the beat where it would have been anyway. She can follow that plan or keep improvising.
- **Where may a bridge leave and enter?** It runs from the end of the first pattern, as typed, to the
  start of the second, as typed. So 3 to 51 and 3 to 15 have different bridges.
- **What is "the whole routine"?** The first pattern, the bridge, the second pattern and a bridge
  back, over and over.
- **Should a collision be marked each time that it comes round?** Only those that start in the first
  round of the digits are red and have a cross. So for 543, beat 6 has one, but not beats 9 and 12,
  where the same three throws collide again. Marking them all would turn most pictures red.
- **Are there throws above 9?** No. The spec says digits, so letters are refused.

## Rules that must always hold
1. Two balls never land on the same beat.
2. The number of balls never changes while I juggle, rewind or improvise.
3. A pattern is refused only if its throws collide, and then I'm shown which ones. Any other pattern
   can be juggled forever.
4. A height is shown as free exactly when I may throw it, and a throw that's refused changes nothing.
5. Rewinding puts every ball back where it was.
6. I'm offered a bridge exactly when both patterns have the same number of balls. It really leads
   from one into the other, and no bridge is shorter.
7. Whatever the toy plans for me can be juggled: a routine, or the way back after I change a throw.
   No way back is shorter.

## Other rules that a player would notice
- A pattern starts already in the air, as if it had always been going. Beat 1 is as far as she can
  rewind.
- A pattern may be of any length, and spaces in it are ignored. `0` is a pattern with no balls.
- A 0 is a beat with an empty hand. It's the only throw then, and a ball that would land on a
  pattern's 0 counts as a collision.
- Digits that collide are drawn, but can't be juggled. The words name the throws that land on the
  earliest beat that has a collision, and the picture has those in sight.
- Rewinding keeps the later throws, and so does throwing the height that was already planned.
- The heading marks her place while the booked beats and the next throw are the pattern's, even if
  she typed that throw herself.
- Stepping, rewinding, throwing or opening a form pauses the playing. A new pattern starts paused, and
  a new routine starts playing.
- A routine repeats each pattern at least twice, and for at least 8 beats.
- Where several bridges are shortest, each throw is the lowest that goes straight to a beat that the
  next pattern needs, or if there's none, the lowest that's free.
- Esc on the first screen leads to the three-ball cascade.
- The juggler is left out on a terminal that's narrower than 68 columns. On a narrow one the beats
  move closer together, so that the highest throw and its landing stay in sight down to 19 columns.
  The heading doesn't shrink, so its end may be cut off, even if the mark is there.
- Each ball has its own letter and color, and its arc comes down on the beat that it has booked.
- Nothing is saved between runs.
