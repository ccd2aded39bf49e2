# Reviews

## 2027-01-09, at 26c619b
**No bug found.**

### What I tried
All of it was in the built program, on a pseudo-terminal and in real time. Rows count from 1 at the hem, and columns from 1 at the left.
- Won all seven sweaters at par, at 0.4 s a press, with each bite taken back and eaten again twice. All earned ★, and each ride took under 3.5 s.
- Compared the heading and the preview's bright wool, dull wool and silk with a model of my own, on 881 screens of random chalk, bites and u (139 bites taken back), over all seven sweaters. None differed.
- Timed the first 15 pulls, which take 12.0 s. With u pressed 30 or about 450 times a second they still took 12.0 s, and with u held on a terminal of 400 by 120 too. Opening and closing the plan or the pause 150 to 900 times added under 0.3 s.
- u just before and just after the unraveling passed the hole, during the ride and the climb, and while the terminal was too small.
- Resizing in mid-flight from 1 by 1 to 500 by 200, a paste, bytes that aren't UTF-8, NO_COLOR, and no terminal at all.
- About 14,500 random keys, with no panic.

I read the screens as text, so I didn't judge the colors by eye.

### For the owner to decide
README.md or NOTES.md names each of these, so none is counted as a bug.
1. **u can be too late, though the ticket sets no limit.** On sweater 1, press ↓ Space, drop to the hem, and press u 12.4 s after the ↓. The advice says that it's too late, and the bite stays. A second earlier it comes back. Taking it back later would change what's already knitted.
2. **A bite that's too late also locks the earlier ones, even with their holes in plain sight.** On sweater 1, press → → ↓, land, and press Space ↑, land, and press ↓ Space. That eats row 8, column 3, and then row 9, column 3. About 11.5 s after the first key, u is refused however often it's pressed, though row 8's hole is still there. Two bites stay, against a par of 1.
3. **Esc and a key within 50 ms are both lost, so the game runs on when you meant to pause.** On sweater 1, press ←, then Esc, and d 20 ms later. There's no pause and no step, and the grub is caught. README.md warns only that the Esc is missed.
4. **The plan can call a way open that you can't get to.** On sweater 1, chalk row 9, column 15. The heading says "Plan: the way up is open", but that stitch is 14 columns away, and is pulled 0.8 s after the first move. README.md warns of this, and the screen doesn't.
