# Notes

## Open questions
- **Is the spine an "untrimmed fold"?** Taken to be no, since it's what holds the booklet together. A fold that's left at any other edge gets the plan rejected.
- **Does a blank use up a page number?** Taken to be no: the numbers are those of the editor's pages, 1 to the last. So after an odd number of blanks, odd pages are on the left, unless the plan says otherwise.
- **How does the press turn the sheet to print its back?** Taken to be left to right, like a page. For a press that tumbles it head to foot, the back's diagram has to be rotated by 180°.
- **Should `verso 28` alone keep pages 28 and 29 facing each other?** Taken to be no. If `blanks before` names an earlier page, a blank can land between them, and the summary lists it. Adding `recto 29` keeps them together. The alternative is a statement for spreads.
- **Should a sheet with no pages on it be rejected?** Taken to be no: it's drawn as all blanks, so a `pages` that's far too low shows only in the list of blanks.

## Rules that must always hold
1. When I fold, gather and trim the printed sheets as I described, I get every page exactly once, in reading order.
2. Every page is upright.
3. The two pages on a leaf are consecutive.
4. A plan that leaves pages joined by an untrimmed fold is rejected, and a rejected plan prints no sheets.
5. A page that I want in color is on a side that's printed in color, and I pay for no color side that I didn't need or ask for.
6. No page is dropped to make the booklet fit, and every place without a page is shown as a blank.

## Other rules
- A sheet has at most 1,024 leaves. The spec has no limit, but each fold doubles the work, and no press comes near it.
- Brackets in `bind` go at most 1,000 deep.
- `trim` cuts the whole gathered booklet, so `trim left` cuts the cover's spine too. A cover that's wrapped around a glued block afterward has the same page positions.
- Nothing can be nested in a section whose center is held shut by another fold, since trimming comes after gathering. A booklet with such a center, as a roll fold has, is accepted, and the summary says that it can't be opened there until it's trimmed.
- From the `blanks before` page on, pages go as late as they can, so a blank that `recto` or `verso` needs there comes after its page.
- A fold that can't be made gets the plan rejected, even if no section uses it.
- A line, and so a comment, ends at any of Unicode's line endings: LF, CR LF, CR, VT, FF, NEL, LS or PS.
- Only the first mistake in a plan is reported.
