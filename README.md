# folds

Works out where each page of a booklet goes on the press sheets, and which way up, from a plan of how the sheets are folded, gathered and trimmed. It draws both sides of every sheet, lists the pages that share a color side, and shows where blanks are needed.

    stet build                                      # writes tmp/main
    tmp/main examples/caca-palavras.folds           # diagrams
    tmp/main --csv examples/almanaque.folds         # a row for each page

Give `-` to read the plan from standard input. It exits with 1 if the plan is rejected, with 2 for a wrong command line or a file that can't be read, and with 3 if the output was lost.

## A plan

    pages 19
    blanks before 19    # Keep the back cover last.
    color 1, 10-11

    fold folio  = left over
    fold octavo = right over, top over, left over

    section capa  = folio
    section miolo = octavo

    bind nest(capa, miolo)
    trim top, right, bottom

Among other things, that prints:

    Blanks: 1 after page 18
    Trim: top, right, bottom
    Spine: can be stapled through the center fold
    Color: 2 of 4 sides
      capa back: needed for 1; available to 19
      miolo back: needed for 10-11; available to 3, 6-7, 14-15, 18

      miolo back, in color: 3, 6-7, 10-11, 14-15, 18
      ┌───────┬───────┬───────┬───────┐
      │  7 ↓  │  14 ↓ │  11 ↓ │  10 ↓ │
      ├───────┼───────┼───────┼───────┤
      │  6 ↑  │  15 ↑ │  18 ↑ │  3 ↑  │
      └───────┴───────┴───────┴───────┘

An arrow points to the top of its page. A back is drawn as you see it after turning the sheet over like a page. In the CSV, columns and rows count from 1 at the top left of the diagram, and rotation is in degrees clockwise.

Without its `trim` line, the plan is rejected:

    plan:9:9: an untrimmed fold at the top of section "miolo" joins page 4 to page 9; add "trim top, right"

## The language
A plan needs one `pages` and one `bind`. Line breaks don't matter, and `#` starts a comment. A name starts with a letter, accented or not, and may go on with digits, `-` and `_`. Define a fold before its sections, and the sections before `bind`.

| Statement | Meaning |
|-|-|
| `pages 45` | There are 45 pages to print, counting the covers. |
| `fold NAME = STEP, ...` | Names a fold sequence. `fold NAME = flat` is a single leaf. |
| `section NAME, ... = FOLD` | Each name is one sheet, folded that way. |
| `bind PART` | How the sections are gathered. Each is used exactly once. |
| `trim top, right, bottom` | The edges that are cut off the gathered booklet. `left` cuts off the spine, for gluing. |
| `color 1, 10-11, capa back` | Pages, or whole sides, that need color. |
| `recto 3, 30` and `verso 28` | These must be right-hand, or left-hand, pages. A blank is added where that takes one. |
| `blanks before 44` | Spare blanks go here, and not at the very end. |

A part is a section, `nest(OUTER, ..., INNER)`, where each goes in the center of the one before, or `stack(FIRST, ..., LAST)`.

The sheet starts on the table with its front up. After the last step, what lies there is the section as it's read: **first page up, upright, and spine on the left.** So most sequences end with `left over`. The sheet's size in pages follows from the steps.

| Step | Meaning |
|-|-|
| `left over` | Lift the left half, and lay it on top of the rest. Also `right`, `top` and `bottom`. |
| `left under` | Fold the left half beneath the rest. |
| `top 1/3 over` | Fold that share of the packet's present size. `top 1/3 over, bottom over` is a letter fold, and `top 1/3 over, bottom under` is a zigzag. |
| `turn clockwise`, `turn counterclockwise` | Give the packet a quarter turn on the table. |
| `flip` | Turn the packet over, like a page. |

A plan is also rejected if the pages don't fit, if a crease would run through a page, if something is nested in a part that has no single center fold, or if a leaf has no fold at the spine and the spine isn't cut off for gluing.

## How sure it is
**Proved**
- Numbering the booklet puts in every page exactly once, in order. Two pages on the faces of a leaf are consecutive, and `recto` and `verso` are obeyed.
- Folding makes each part of a sheet into exactly one leaf, and no step pulls neighboring parts away from each other. Nesting one part in another neither loses nor repeats a leaf.
- Trimming is accepted exactly when no fold is left except at the spine, and either every leaf has a fold there or the spine is cut off. Finding the folds is only tested.
- A side is chosen for color exactly when it was asked for, or holds a page that was.

**Checked on every run:** each place on each side of each sheet is used exactly once.

**Only tested**
- That the folded, gathered sheets read in order with every page upright. A separate model prints the diagrams on simulated paper, folds it in three dimensions and reads the booklet, and also says which plans have to be rejected for their nesting or trimming. It's run on every sequence of up to three half folds, turns and flips, and on generated booklets. The printers' usual 4-, 8- and 16-page schemes are tested too.
- That pages are refused only if no arrangement of blanks would fit them.
- Reading the plan, including which pages a `color` range covers, and writing the report and the CSV.
