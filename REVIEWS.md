# Reviews

## 2027-01-07, of 0298029: no bug found

### What was tried
- **24,000 random plans, against a paper model written for this review.** They had up to four sections, any fractions, turns and flips, nests and stacks, every choice of trimming, `recto`, `verso`, `blanks before`, color, tumbling, creep, papers 0.001 mm either side of a fit, and bleeds either side of the allowance. For the 5,398 that were accepted, every CSV field, every diagram, and the `Spine` and `Creep` lines matched. The rest were refused for the reason that the model gave.
- **Odd text:** keywords as names, decomposed accents, byte-order marks, NUL, no-break spaces, UTF-16, decimal commas, numbers around 2^63, and the same plan twice. Nothing panicked.
- **The command:** a link, a folder, a file name that isn't UTF-8, a closed or full output, and its own output as a plan. README.md's sample summary and its two sample messages are what it prints.
- **Size:** a roll fold of 1,024 leaves with a bleed, and brackets 1,000 deep, each take under 0.2 s. 20,000 nested sections take 2 s, and 80,000 pages with 40,000 color requests take 6 s.

### For the owner to decide
Each of these follows the written rules, but gives no warning and could spoil a job.

1. **A cover that's wrapped around a glued block gets no room for its spine.** NOTES.md says that such a cover "has the same page positions". That's so of the diagrams, but not of the millimeters. With `size 135 x 205`, `allowance 3`, a folio cover around a stack of twelve octavos of `thickness 0.1`, and all four edges trimmed, the front and back covers are 6 mm apart (x = 168, and 27 + 135). That's the two allowances, while the block is 9.6 mm thick. Should a plan be able to give a wrapped cover, or should NOTES.md say that it has to be placed by hand?
2. **A fold counts as trimmed even if nothing is cut off it.** `allowance` is 0 if it's left out. This plan is accepted, and pages 1 and 4 meet head to head right on the fold, so a knife that follows the CSV takes nothing off and may leave them joined. Should a trimmed fold need an allowance?

       pages 8  size 135 x 205  paper p = 660 x 480
       fold quarto = top over, left over  section a = quarto on p
       bind a  trim top

3. **`recto` and `blanks before` on the same page can put a blank inside the part that they start.** With 14 pages on one octavo, `recto 10  blanks before 10` gives `Blanks: 1 after page 9, 1 after page 10`. So solutions that start on page 10 have a blank after their first page, and not at their end. It keeps the last page last, as NOTES.md says. Is that the one to prefer?
4. **`color 1,024` means pages 1 and 24,** though the summary writes its own counts with that comma ("1,120 pages"). Page 1024 then gets no color. It takes a booklet of 1,000 pages or more. Should a page number with a leading zero be refused?

## 2027-01-07, of 338491a: one small bug, in a message

This review looked where the one above didn't: at whether the messages are true, at the color and blank lists, and at older builds. No accepted plan had a wrong answer.

### Bug
**With `blanks before`, a plan that doesn't fit can be told the wrong number of blanks.**

    pages 16  recto 10, 13  blanks before 12
    fold octavo = right over, top over, left over
    section a = octavo  bind a  trim top, right

- **The right answer** is 2 blanks: one to make page 10 a recto, and another because page 13 is an odd number of pages after it. No arrangement has fewer, and the program says 2 if `blanks before` is left out.
- **The program says** "the sections hold 16 pages, which is too few for 16 pages and the 1 blank that recto and verso call for". An editor who cuts one page to make room is refused again, and is now told "the 2 blanks".
- **It errs the other way too.** With `recto 10, 12` it says "the 2 blanks", where 1 is right: `pages 15` is accepted, with `Blanks: 1 after page 9`. An editor who trusts it cuts a page too many.

The refusal itself is right, and the count was never off by more than one.

### What was tried
- **All 7,107 choices of `recto`, `verso` and `blanks before` for up to six pages,** on the fewest leaves that hold them and on one fewer. The `Blanks` line always matched the CSV. Of the 5,809 refusals that give a count of blanks, 1,215 were one too low and 1,215 one too high.
- **6,000 random plans, against the builds from before the bleed (2d96c84) and, if they had no size, before real paper (49ab49a).** Diagrams, CSV, messages and exit codes were the same, byte for byte.
- **Doing what a message says,** on those plans. Adding the `trim` that it gives, or using a paper of the size that it needs, always cured that complaint. In the 453 messages that were checked, the two pages that are said to be joined are neighbors on a side.
- **The 1,729 of them that were accepted.** The "needed for" and "available to" lists matched the CSV. Moving statements about, and changing the spaces and comments between them, changed nothing.
- **Pipes and files:** a writer or a reader that stalls for 70 s, a named pipe, a terminal, pipes that don't block, signals while reading and writing, a limit on the file's size, odd file names, and a plan cut short at each byte. Lost output never came with exit code 0. A plan that's cut short is refused, unless what's left is a whole plan.

### For the owner to decide
1. **A trimmed spine can miss the inner folds of a nest.** Take ten nested octavos, with `size 135 x 205`, `allowance 3`, `thickness 0.1` and `trim top, right, bottom`. The program says `Creep: up to 3.9 mm`, so that's how far in the center fold lies. Add `trim left`, and it says `Creep: none` and that the spine "is trimmed off". But a 3 mm cut doesn't reach that fold, so the middle leaves stay joined and get no glue, and they lie up to 3.9 mm from where the CSV expects. That's the ticket's rule for creep. Should such a plan be refused?
2. **examples/almanaque.folds doesn't keep its spread together.** It has only `verso 28` for its crossword, where README.md says to give both pages. It's right as it stands, but with `pages 53  blanks before 3` it gives `Blanks: 1 after page 28`, in the middle of the crossword. Should the example have `recto 29` too?
3. **"Only the first mistake in a plan is reported"** (NOTES.md) isn't always the first in the text. With `pages 4`, `color 9` on line 2 and an unknown section in `bind` on line 5, line 5 is reported. Of two flat leaves in `nest(a, b, c)` that can't hold anything, `b` is. Each is a real mistake, so no job is spoiled. Should NOTES.md say "only one mistake"?
4. **"A bleed of 7 mm makes a blank of section "a" overlap page 1"** is said when the blank comes first, though a blank has no bleed, and it's the page that overlaps the blank. A test asks for this wording. Should the page always be named first?
