# Juggling Beat by Beat

A terminal toy that steps through juggling patterns written as digits. Each digit says how many beats
pass before that ball is thrown again. Colored balls fly through their arcs above a strip of booked
landing beats, beside a juggler who throws them.

    stet build
    tmp/main

It looks best at 80 by 24 or larger, in a font that has Braille dots.

## Things to try
- **Step through a pattern.** Type `531` and Enter. → makes a throw, ← takes it back, and Space plays.
- **See a collision.** Press `p` and type `543`. All three throws land on beat 6, and are drawn in red.
- **Change a throw, or improvise.** Rewind to any beat, and press a digit from the `free` row. In the
  pattern `3`, throw a `5`, and the toy plans `2 2` to get back. Follow it with →, or keep throwing.
- **Find a bridge.** While juggling `3`, press `b` and type `51`. The bridge is `4`, and the one back is
  `2`. Enter performs the whole routine.

`+` and `-` change the speed, and `q` quits. While you type, ↑ and ↓ go through well-known patterns,
Tab moves between fields, and Esc goes back.

| Row of the strip | What it shows |
|-|-|
| lands | The ball that has booked the beat, or a dot |
| free | Each height that you can throw now, under the beat where it would land. × is taken |
| throw | The throws made and planned. Yours are yellow, the way back is cyan, and a bridge is magenta |

## What's proved
- Two balls never land on the same beat.
- Stepping, rewinding and throwing never change the number of balls.
- A row of digits is accepted exactly when none of its throws collide, and each collision that's
  found is real. On every beat of an accepted pattern, its throw is free and leads on to its next.
- Your throw is accepted exactly when it's possible, and a refused one leaves the juggling as it was.
- Taking back a throw, given its height, puts every ball where it was. Remembering the heights is
  only tested.
- A bridge is found exactly when two patterns have the same number of balls. Its throws lead from
  the end of one into the start of the other, and no shorter bridge does.

## What's checked as it runs
Each throw is checked to be free as it's made, including the toy's way back after you change one. A
routine is checked for collisions when it's put together.

## What's only tested
Reading what you type, planning the way back, and everything on the screen: the strip, the pictures,
the messages and the keys. Stepping, rewinding and improvising are compared with a plain history of
landings, and the bridges between all schedules with a breadth-first search.

## The code
The rules are in src/schedule.stet, pattern.stet, bridge.stet, routine.stet and performance.stet,
which know nothing of the screen. src/app.stet has the toy's state, and src/view.stet its keys and
the way into the modules that draw.
