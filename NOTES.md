# Notes

## Rules that must always hold
1. The baby's sweater has exactly the old stitches, in the order that they unravel, without the ones I ate.
2. The yarn goes back and forth, at each sweater's own width.
3. Woolly colors always hold me, and nothing else does, on either sweater.
4. The preview shows every bite at once. Outside the plan it shows my real bites alone, and it's the sweater that I'll climb.
5. A bite shifts only the later colors. What's already knitted never changes.
6. I win only by riding the yarn across and climbing to the top.
7. Every sweater can be won at par at a steady 0.4 s a press, and at 0.25 s, and none without a bite.
8. I can get to all the bright wool and none of the dull wool, however slowly the grub falls.
9. While I can see the sweaters, one stray n or b never costs me an attempt or my stars. No number of q's does, however they're timed, on any screen.
10. If I eat just the stitches that the plan counted, in any order, and keep the bites that I'd already taken, I get the very sweater that it showed.
11. Planning never moves the grub, spends a bite, or hurries or holds up the unraveling once I'm back.
12. Each sweater's hints can be eaten in their order, and the sweater won, at 0.25 s and 0.4 s a press.
13. A bite that's been taken back leaves no trace in either sweater, my bites or my star.
14. u never takes the grub to another spot, or hurries or holds up the unraveling.
15. Being asked whether to quit, and staying, changes nothing in my game.
16. On any terminal, the sleeves never look paler than wool.

## Other rules
These are the ones that neither SPEC.md nor README.md gives.

### The grub
- Nibbling at a hole or at thin air costs nothing, and the baby's sweater can't be nibbled.
- The grub can't leave a sweater by the sides. ↓ does nothing on the bottom row and cuts a jump short, and ↑ from the top row only hops. Stepping off a ledge is the first of its two moves in the air.
- It hangs for 0.8 s at the top of a jump, unless there's wool to land on at once, and for 0.5 s after it steps off or drops through wool. That lets a slow player make every leap, and walk over a gap of one stitch.
- It may ride to a sweater that has no way up. The rest of the yarn is seen to unravel in order, and then the grub swings across. The climb has no time limit.
- u isn't a move, and works wherever the grub is. A grub that's hanging or falling just above the hole lands on returned wool at once. When u can't take a bite back, the flight's advice says why until my next move or the flight's end.

### The plan
- The plan opens only when no card is showing, and the rules card goes over it. Opening and closing it aren't moves.
- The cursor starts at the grub's spot, or on the top row if the grub is above that. It crosses gaps, and stays within the chart. r, n and b don't move it. Its stitch has the `><` only if I could chalk it.
- Chalk on a stitch that's been eaten or pulled doesn't show until the next attempt, or until that bite is taken back, though Backspace rubs it out too. Space can always rub out a mark that shows. Chalk never holds me, or limits what I may eat.
- Ctrl-H acts as Backspace, since some terminals send that for it.
- Hints go round one fixed way to win at par, and chalk nothing. They start from the first again whenever the plan opens, and after r or a change of sweater. The bottom line warns of what a hint costs, and the win's card says so.
- The plan's advice says the first of these that applies: the answer to an h or a refused Space, that I have more marks than bites, what the `><` stitch would do, and the warning about the route, if a mark counts and the way is open.

### The screen
- Failing a refused u, the flight's advice says the first of these that applies: that the way is open, that I'm full, that I could ride, what the `><` stitch would do, and to cover a stitch. A full grub is offered u only while that would work, and r always.
- The bottom line names only keys that are of use in that part of the game, or in that plan, pause or question. In the flight it says "go" and "bite", so that it fits.
- Nothing covers the heading. A jump that would reach it is drawn short.
- r, n and b leave a pause paused.
- The question whether to quit takes the place of any other card, or of the request for a larger terminal, and outlasts a resize. Staying brings back what was there, so a flight that wasn't paused goes on at once.
- The sleeves aren't knitted, since each sweater has one width. They're plain shadow behind it, which 16 colors show as the background, and with no colors they aren't drawn.
- With 16 colors, silk is thin colored marks on black. With 256, it's never on gray, and only its marks tell whether it's knitted, unknitted or coming loose. The `><` mark has a color that neither the grub nor any stitch has, and a chalked stitch still shows whether it's wool.
