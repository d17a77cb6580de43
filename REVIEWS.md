# Reviews

## 2027-01-07, after `k` was added (47a5f17)
**No bug found.**

### What I tried
All of it was typed into the built program on a terminal.
- The ticket's cases, and `k` twice, while playing, after a rewind, and with no balls.
- About 19,500 random steps, rewinds, throws and `k`s, in patterns, bridges and routines of 0 to 9
  balls. The messages and the strip agreed with a separate model, which searches for the bridges and
  the ways back, tries every start, and keeps a run only if it can juggle it 12 more times.
- Every row of one to three digits, for the verdict and the throws that a collision names.
- Odd text: wide digits, other kinds of space, invisible characters, pasted line breaks and escape
  codes, bad counts and stray commas. Also leaving each form and opening it again.
- 600 resizes among keys, from 0 by 0 to 250 by 70, a terminal that hangs up, and no terminal.
- A kept run of 18,010 throws, a routine of 1,000 patterns, and one of 990,000 beats. Each answered
  its key within 0.2 s, in 21 MB at most.

### For the owner to decide
None of these breaks the spec or the notes, but a player could be hurt or puzzled by them.
1. **A kept pattern is easy to lose, and can't be got back.** Juggle `3`, throw 5 3 1 4 4 1 and press
   `k`. Rewind three times and press `k` again, and only `531` is left, as the ticket asks. Entering
   anything from `p`, `b` or `r` replaces it too. After a bridge from it, `b` offers only the other
   pattern, and the heading cuts it short if it has over 14 digits. Should the last kept pattern be
   offered again, as the last routine is?
2. **`k` refuses some runs that are good patterns.** Juggle `15`, throw a 3 and press `k`: "the beats
   ahead aren't booked as they were on beat 1", though `p` accepts `3`. The screen doesn't show which
   beats those were. This is the open question in NOTES.md. Refusing looks right to me, since the
   balls couldn't go on with that run from where they are.
3. **A run's collision is named but not drawn, and the words can seem to contradict the strip.** Juggle
   `51`, throw 2 3 3 3 and press `k`: "the 3 on beat 4 and the 2 on beat 5 both land on beat 7". The
   strip has a 4 on beat 5, since it still shows the way back and not the run's second round.
4. **On a very large terminal, playing was slower than the message says.** With `97531` at "280 beats
   a minute", I counted about 280 at 80 by 24 and at 200 by 50, but 190 to 230 at 300 by 80. There it
   wrote over 2 MB a second, so the limit may have been the terminal's. No throw is wrong, only late.
5. **A long pattern's place goes out of sight on a narrow terminal,** as NOTES.md says, and `k` makes
   long patterns common. At 40 columns, keep 120 throws of `531` and rewind to beat 50. The heading
   has only the first 28 digits, and no mark.

## 2027-01-07, a second look, where the first didn't go (3ea48a0)
**No bug found.**

### What I tried
All of it was typed into the built program on a terminal. I didn't check what README.md calls proved.
- About 14,400 frames with balls in flight, under random keys, with 0 to 9 balls and at 19 to 132
  columns. Both pictures had the right number of balls, each kept its color, and no old cell was left.
- 1,103 colliding rows of 4 to 1,200 digits, in `p`, `b` and `r`, at seven widths. The words, the red
  throws, the cross and the beat numbers agreed with a separate model.
- Editing in the forms: cursor keys, suggestions, Tab, the mouse, undo, bad UTF-8 and huge counts. Keys
  gave the same screen whether they came one at a time or all at once.
- All seven speeds against a clock. Playing also kept time with a key held down, a pattern of 99,000
  digits and a routine of 198,000 beats. It fell behind with 999,000 digits: about 225 for 280.
- Ctrl-Z and `fg` while playing, signals that end it, terminals without color, and ones of 8 to 14 rows.

### For the owner to decide
None of these gives a wrong answer by the spec, but a player could be hurt or puzzled by them.
1. **A missing comma gives another routine, with no warning.** In `r`, `3x2 3, 51` is accepted as 23
   rounds of 3 and then 51, since spaces are ignored even inside a count. Pasted line breaks become
   spaces, so patterns on lines of their own run together too. The write-out does show what was
   understood. Should a space between two digits of a count be refused?
2. **One key loses what she has typed.** In `p`, type `531441` and press ↓. It becomes `31`, and undo
   doesn't bring it back. That's easier to do in `b`, where ↓ looks like the way to the second field.
   In `r`, perform `3,51`, open `r`, add `,441` and press Esc. The next `r` has only `3,51`.
3. **On a short terminal, the strip is cut before the help is.** With `3,51` in `r`, 80 by 10 loses the
   beat numbers, and 80 by 8 the throws too. At 19 by 12, juggling shows six lines of key help but no
   free heights, and `543` has no picture and only part of its message. README.md gives a least width,
   19 columns, but no least height.
4. **`+` and `-` show nothing while paused.** They do change the speed, which she finds out when she
   next plays.
5. **In a very long routine, moving the cursor is as slow as typing.** With ten patterns of 200 digits
   in `r`, 300 presses of ← took about 10 s, though the text didn't change.
