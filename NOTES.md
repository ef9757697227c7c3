# Notes

## Open questions
None.

## Rules that must always hold
1. When I print, fold, gather and trim the sheets as I described, I get every page exactly once, upright and in reading order. If the plan has a size, each finished page is exactly its rectangle.
2. The two pages on a leaf are consecutive, and cover exactly the same piece of paper, whichever way the sheet is turned.
3. A plan that leaves pages joined by an untrimmed fold is rejected, and the spine doesn't count as one. A plan with a size is also rejected if its allowance doesn't get past every fold at a trimmed edge.
4. A rejected plan prints no sheets.
5. A page that I want in color is on a side that's printed in color, and I pay for no color side that I didn't need or ask for.
6. No page is dropped to make the booklet fit, and every place without a page is shown as a blank. When the pages don't fit, the blanks that I'm told of are the fewest that would do.
7. No page overlaps another, leaves its paper, or enters the gripper margin. That goes for its bleed too.
8. The rectangle that a page is printed in covers the whole finished page, and a bleed never moves or resizes that page.

## Other rules
**Reading a plan**
- A line, and so a comment, ends at any of Unicode's line endings: LF, CR LF, CR, VT, FF, NEL, LS or PS.
- Brackets in `bind` go at most 1,000 deep.
- A length with a decimal point has digits on both sides of it, so `.5` and `5.` are rejected. So is `1.2500`, for its four digits.
- `size`, `allowance` and `bleed` may come anywhere in the plan. A paper that no section uses is accepted, and changes nothing.

**Folding and gathering**
- A sheet has at most 1,024 leaves. The spec has no limit, but each fold doubles the work, and no press comes near it.
- A fold that can't be made gets the plan rejected, even if no section uses it.
- Nothing can be nested in a section whose center is held shut by another fold, since trimming comes after gathering. A booklet with such a center, as a roll fold has, is accepted, and the summary says that it can't be opened there until it's trimmed.

**Blanks**
- A blank takes no page number. So after an odd number of blanks, odd pages are on the left, unless the plan says otherwise.
- From the `blanks before` page on, pages go as late as they can.
- A sheet with no pages on it is accepted, and drawn as all blanks.

**Real paper**
- `trim left` cuts the cover's spine too. A cover that's to be wrapped around a glued block afterward has its pages in the same order and the same way up.
- A position can have a fourth digit after the point, since centering halves a length.
- Creep that leaves a leaf no width gets the plan rejected, even if the leaf has only blanks.
- A bleed is never cut short to make room. Two bleeds may touch, but may not overlap, even in what's trimmed off.

**Which mistake is reported**
- Only one mistake in a plan is reported, and it isn't always the first in the text. A paper that's too small, then too much creep, then a bleed that has no room, and then a fold that the knife misses, come after every other mistake. Of the sections that don't fit, the first that was defined is named.
- A comma that's rejected for looking like the one in `1,024` is reported in place of a mistake that its two halves make, such as page 0 in `1,000` or a backward range in `990-1,010`. That holds even if `pages` comes later, so long as the plan can be read that far.
- If there are too many pages even without blanks, the refusal doesn't count the blanks.
- If a bleed makes two rectangles overlap, the earlier in the booklet is named first, even if it's a blank.
- If the knife misses several folds that are equally deep, the one that's named is on the earliest leaf. On one leaf, the order is left, top, right, bottom.
