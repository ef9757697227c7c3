# Reviews

## 2027-01-07, of 0298029: no bug found

### What was tried
- **24,000 random plans, against a paper model written for this review.** They had up to four sections, any fractions, turns and flips, nests and stacks, every choice of trimming, `recto`, `verso`, `blanks before`, color, tumbling, creep, papers 0.001 mm either side of a fit, and bleeds either side of the allowance. For the 5,398 that were accepted, every CSV field, every diagram, and the `Spine` and `Creep` lines matched. The rest were refused for the reason that the model gave.
- **Odd text:** keywords as names, decomposed accents, byte-order marks, NUL, no-break spaces, UTF-16, decimal commas, numbers around 2^63, and the same plan twice. Nothing panicked.
- **The command:** a link, a folder, a file name that isn't UTF-8, a closed or full output, and its own output as a plan. README.md's sample summary and its two sample messages are what it prints.
- **Size:** a roll fold of 1,024 leaves with a bleed, and brackets 1,000 deep, each take under 0.2 s. 20,000 nested sections take 2 s, and 80,000 pages with 40,000 color requests take 6 s.

### For the owner to decide
Each of these follows the written rules, but gives no warning and could spoil a job.

1. **A cover that's wrapped around a glued block gets no room for its spine.** NOTES.md says that such a cover "has the same page positions". That's so of the diagrams, but not of the millimeters. With `size 135 x 205`, `allowance 3`, a folio cover around a stack of twelve octavos of `thickness 0.1`, and all four edges trimmed, the front and back covers are 6 mm apart (x = 168, and 27 + 135). That's the two allowances, while the block is 9.6 mm thick. Should a plan be able to give a wrapped cover, or should NOTES.md say that it has to be placed by hand?
2. **A fold counts as trimmed even if nothing is cut off it.** `allowance` is 0 if it's left out. This plan is accepted, and pages 1 and 4 meet head to head right on the fold, so a knife that follows the CSV takes nothing off and may leave them joined. Should a trimmed fold need an allowance?

       pages 8  size 135 x 205  paper p = 660 x 480
       fold quarto = top over, left over  section a = quarto on p
       bind a  trim top

3. **`recto` and `blanks before` on the same page can put a blank inside the part that they start.** With 14 pages on one octavo, `recto 10  blanks before 10` gives `Blanks: 1 after page 9, 1 after page 10`. So solutions that start on page 10 have a blank after their first page, and not at their end. It keeps the last page last, as NOTES.md says. Is that the one to prefer?
4. **`color 1,024` means pages 1 and 24,** though the summary writes its own counts with that comma ("1,120 pages"). Page 1024 then gets no color. It takes a booklet of 1,000 pages or more. Should a page number with a leading zero be refused?
