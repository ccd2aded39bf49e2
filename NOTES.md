# Notes

## Open questions
SPEC.md is a short brief, so these were decided here:
- **May the grub eat without limit?** No. It could then eat its way to solid wool, so each sweater allows a few bites.
- **Are the sleeves knitted?** No. Each sweater has one width, so its stitches make a rectangle, and the sleeves are only a shadow behind it.
- **Can it nibble the baby's sweater?** No. It has to climb what it has made.

## Rules that must always hold
1. The baby's sweater has exactly the old stitches, in the order that they unravel, without the ones I ate.
2. The yarn goes back and forth, at each sweater's own width.
3. Woolly colors always hold me, and nothing else does, on either sweater.
4. The preview shows every bite at once, and it's the sweater that I'll climb.
5. A bite shifts only the later colors. What's already knitted never changes.
6. I win only by riding the yarn across and climbing to the top.
7. Every sweater can be won at a human pace, and none without a bite.
