# Notes

## Rules that must always hold
1. The baby's sweater has exactly the old stitches, in the order that they unravel, without the ones I ate.
2. The yarn goes back and forth, at each sweater's own width.
3. Woolly colors always hold me, and nothing else does, on either sweater.
4. The preview shows every bite at once. Outside the plan it shows my real bites alone, and it's the sweater that I'll climb.
5. A bite shifts only the later colors. What's already knitted never changes.
6. I win only by riding the yarn across and climbing to the top.
7. Every sweater can be won at par at a steady 0.4 s a press, and at 0.25 s, and none without a bite.
8. I can get to all the bright wool and none of the dull wool, however slowly the grub falls.
9. While I can see the sweaters, one stray n or b never costs me an attempt or my stars. No number of q's does, however they're timed, on any screen.
10. If I eat just the stitches that the plan counted, in any order, and keep the bites that I'd already taken, I get the very sweater that it showed.
11. Planning never moves the grub, spends a bite, or hurries or holds up the unraveling once I'm back.
12. Each sweater's hints can be eaten in their order, and the sweater won, at 0.25 s and 0.4 s a press.
13. A bite that's been taken back leaves no trace in either sweater, my bites or my star.
14. u never takes the grub to another spot, or hurries or holds up the unraveling.
15. Being asked whether to quit, and staying, changes nothing in my game.
16. On any terminal, the sleeves never look paler than wool.

## Other rules
- A sweater allows two bites more than its par, since a grub with no limit could eat its way to solid wool. Nibbling at a hole or at thin air costs nothing.
- The baby's sweater can't be nibbled. The grub has to climb what it has made.
- u works only during the flight, outside the plan and with no card showing, and isn't a move. It takes back this attempt's bites, latest first, wherever the grub is. A grub that's hanging or falling just above the hole lands on returned wool at once.
- Once the unraveling has passed a bite's hole, u doesn't skip to an earlier bite, and a full grub's advice offers only r.
- When u can't take a bite back, the advice says why until my next move or the flight's end. The plan has its own advice meanwhile.
- Nothing unravels until the grub first moves or nibbles, and later sweaters unravel faster, or as fast.
- The grub loses if the stitch that it's standing on is pulled, or if it falls past a hem. In the air it can't be caught.
- If it's standing on the last stitch when that's pulled, it rides without being asked.
- The ride takes 4 s at most, from Enter to the climb. The rest of the yarn is seen to unravel in order, and then the grub swings across.
- It may ride to a sweater that has no way up. The climb has no time limit.
- It can't leave a sweater by the sides, and ↓ does nothing on the bottom row.
- Every leap, and the walk over a gap of one stitch, works at any steady pace up to 0.4 s a press. For that the grub hangs for 0.8 s at the top of a jump, unless there's wool to land on at once, and for 0.5 s after it steps off or drops through wool.
- Stepping off a ledge is the first of its two moves in the air. ↓ cuts a jump short, and ↑ from the top row only hops.
- The climb's close-up scrolls to keep the grub in sight, even in a jump at the collar or with ↓ held.
- Nothing covers the heading. A jump that would reach it is drawn short.
- Wool, wool that's out of reach and silk look different on any terminal, even with 16 colors or none. With 16 colors too, all wool is clearly paler than any silk, which is thin colored marks on black there.
- With 256 colors, each silk has a background of its own hue and never a gray, whether it's knitted, unknitted or coming loose. Only its marks tell those apart there.
- The `><` mark has a color that neither the grub nor any stitch has.
- The sleeves aren't knitted, since each sweater has one width. They're plain shadow behind it, which 16 colors show as the background. With no colors they aren't drawn.
- The bottom line names only keys that are of use in that part of the game, or in that plan, pause or question. In the flight it says "go" and "bite", so that it fits.
- Any sweater can be chosen with n and b, except from an attempt's first move until it's won or lost, paused or not. r always starts over, and a pause stays paused.
- A win at par earns ★, unless I've had a hint on that sweater, and any other win ☆. A ★ is never taken away. The bottom line warns of what a hint costs, and the win's card says so. Nothing is saved when the program ends.
- Time stops while the terminal is too small. The game runs on while a terminal is stalled.
- The question whether to quit takes the place of any other card, or of the request for a larger terminal, and outlasts a resize. Staying brings back what was there, so a flight that wasn't paused goes on at once.
- The plan opens only before the first move or during the flight, when no card is showing. Opening and closing it aren't moves. The rules card goes over it, and r, n and b leave it open.
- The cursor starts at the grub's spot, or on the top row if the grub is above that. It crosses gaps, and stays within the chart. r, n and b don't move it.
- Space in the plan ignores a gap, and refuses, saying why, a mark that I'd have no bite left for. It can always rub out a mark that shows.
- Chalk on a stitch that's been eaten or pulled doesn't show or count until the next attempt, or until that bite is taken back, though Backspace rubs it out too. If the marks that count outnumber my bites left, the preview ignores them all, and the advice says to rub some out, unless it's answering Space or h.
- In the plan, `><` is the stitch under the cursor, if I could chalk it.
- The plan's advice first answers a refused Space or an h, then asks for fewer marks, and then says what the `><` stitch would do. Failing those, if a mark counts and the way is open, it warns that I have to get to each mark before it unravels.
- In the flight, the advice for an open way and for the loose end comes first, and with no `><` it says to cover a stitch.
- Each sweater keeps its own chalk until I quit. Chalk never holds me, or limits what I may eat.
- Chalk and the cursor look like nothing else on any terminal, and a chalked stitch still shows whether it's wool.
- Ctrl-H acts as Backspace, since some terminals send that for it.
- Hints are given only before the first move. They go round one fixed par answer, and chalk nothing. They start from the first again whenever the plan opens, and after r or a change of sweater.
