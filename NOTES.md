# Notes

## Open questions
SPEC.md is a short brief, so these were decided here:
- **May the grub eat without limit?** No. It could then eat its way to solid wool, so each sweater allows a few bites.
- **Are the sleeves knitted?** No. Each sweater has one width, so its stitches make a rectangle, and the sleeves are only a shadow behind it.
- **Can it nibble the baby's sweater?** No. It has to climb what it has made.

## Rules that must always hold
1. The baby's sweater has exactly the old stitches, in the order that they unravel, without the ones I ate.
2. The yarn goes back and forth, at each sweater's own width.
3. Woolly colors always hold me, and nothing else does, on either sweater.
4. The preview shows every bite at once, and it's the sweater that I'll climb.
5. A bite shifts only the later colors. What's already knitted never changes.
6. I win only by riding the yarn across and climbing to the top.
7. Every sweater can be won at a human pace, and none without a bite.

## Other rules
- A sweater allows two bites more than its par. Nibbling at a hole or at thin air costs nothing.
- Nothing unravels until the grub first moves or nibbles, and later sweaters unravel faster, or as fast.
- The grub loses if the stitch that it's standing on is pulled, or if it falls past a hem. In the air it can't be caught.
- If it's standing on the last stitch when that's pulled, it rides without being asked.
- It may ride to a sweater that has no way up. The climb has no time limit.
- It can't leave a sweater by the sides, and ↓ does nothing on the bottom row.
- Stepping off a ledge is the first of its two moves in the air. ↓ cuts a jump short, and ↑ from the top row only hops.
- The climb's close-up scrolls to keep the grub in sight, even in a jump at the collar.
- Any sweater can be chosen with n and b, except while an attempt is running.
- A win at par earns ★, and any other win ☆. Nothing is saved when the program ends.
- Time stops while the terminal is too small.
