# Reviews

## 2027-01-09, at 26c619b
**No bug found.**

### What I tried
All of it was in the built program, on a pseudo-terminal and in real time. Rows count from 1 at the hem, and columns from 1 at the left.
- Won all seven sweaters at par, at 0.4 s a press, with each bite taken back and eaten again twice. All earned ★, and each ride took under 3.5 s.
- Compared the heading and the preview's bright wool, dull wool and silk with a model of my own, on 881 screens of random chalk, bites and u (139 bites taken back), over all seven sweaters. None differed.
- Timed the first 15 pulls, which take 12.0 s. With u pressed 30 or about 450 times a second they still took 12.0 s, and with u held on a terminal of 400 by 120 too. Opening and closing the plan or the pause 150 to 900 times added under 0.3 s.
- u just before and just after the unraveling passed the hole, during the ride and the climb, and while the terminal was too small.
- Resizing in mid-flight from 1 by 1 to 500 by 200, a paste, bytes that aren't UTF-8, NO_COLOR, and no terminal at all.
- About 14,500 random keys, with no panic.

I read the screens as text, so I didn't judge the colors by eye.

### For the owner to decide
README.md or NOTES.md names each of these, so none is counted as a bug.
1. **u can be too late, though the ticket sets no limit.** On sweater 1, press ↓ Space, drop to the hem, and press u 12.4 s after the ↓. The advice says that it's too late, and the bite stays. A second earlier it comes back. Taking it back later would change what's already knitted.
2. **A bite that's too late also locks the earlier ones, even with their holes in plain sight.** On sweater 1, press → → ↓, land, and press Space ↑, land, and press ↓ Space. That eats row 8, column 3, and then row 9, column 3. About 11.5 s after the first key, u is refused however often it's pressed, though row 8's hole is still there. Two bites stay, against a par of 1.
3. **Esc and a key within 50 ms are both lost, so the game runs on when you meant to pause.** On sweater 1, press ←, then Esc, and d 20 ms later. There's no pause and no step, and the grub is caught. README.md warns only that the Esc is missed.
4. **The plan can call a way open that you can't get to.** On sweater 1, chalk row 9, column 15. The heading says "Plan: the way up is open", but that stitch is 14 columns away, and is pulled 0.8 s after the first move. README.md warns of this, and the screen doesn't.

## 2027-01-09, a second review, at 7343775
**One bug, which is only in how the game looks.** I found none in its rules, its clock or its stars.

### The bug
**With no colors, the sleeves are the brightest thing on the screen.**
- Input: run `NO_COLOR=1 tmp/main` on a terminal with light text on black, and press Enter.
- The right answer: the sleeves are fainter than wool, or don't show, as with 16 colors. NOTES.md says that they're plain shadow, and the rules card says that what's pale holds you.
- What it did: all four sleeves are solid `█` in the full color of the text. They're paler than any wool, which is `▓` and `▒`, and they touch both collars, so they look like more wool to crawl onto. The grub still can't go there.

### What I tried
I looked where the first review didn't. All but the search for par was in the built program, in real time.
- Drew the plan and the rules card as pictures in true color, 256 colors, 16 and none, and the ride, the climb and a win in true color, and judged them by eye.
- Won all seven sweaters in one sitting at 0.25 s a press, with the arrow keys and by the hints' answers, pressing stray keys all through each ride. The three that I'd asked for hints on earned ☆, and the others ★.
- Won sweater 1 over par, at par, over par and after a hint, in that order. Its ☆ became ★ and stayed. A hint that was refused cost nothing.
- Searched a model of my own for every way to open each sweater within par. Each par is the fewest bites. In about a million random sets of bites, no open way needed a bite of the hem, which always loses, and no bright wool below the top row could be reached only by way of that row.
- Waited on the last stitch until it was pulled, which rides, and jumped off it just before, which loses.
- Pressed 40 keys a second in the climb. The close-up never lost the grub.
- Stopped it for 14 s in mid-flight, by Ctrl-Z and by SIGSTOP. It went on from where it was. Ctrl-C and four signals each put the terminal back, and closing the terminal ended it.
- Function keys, the keypad's Enter, capitals, a mouse report and six other settings of TERM. In tmux at 80 by 24, 60 screens after random play were the same as their full redraws.
- Left a win's card up for four minutes. Memory stayed under 4 MB, and it used under 2% of a core.

### For the owner to decide
The first review's four choices still stand. An owner could fairly want each of these too, so none is counted as a bug.
1. **A second q quits, and all the stars go with it.** In mid-flight, two q's 30 ms apart, as from a key that's held, end the program. So does one q while the terminal is too small, though that message doesn't say that the stars will be lost. README.md and NOTES.md allow both.
2. **The game runs on while the terminal is stalled, as on a bad remote link.** On sweater 1, press ←, and read no output for 12 s. The grub is caught unseen. A terminal that's too small does stop time.
3. **With 256 colors, the preview's unknitted silk loses its pattern.** All five silks get nearly the same gray, and only a dark dot has the hue. Wool is still easy to tell from silk.
4. **NOTES.md says that the plan's advice describes the `><` stitch "whenever there is one", but an answer to h comes first.** On sweater 1, press ↓ c h. The `><` shows, and the advice is "Hints come before the first move, so press r first." until the cursor moves. The program seems right, and the note too strong.
