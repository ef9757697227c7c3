# folds

`folds` is a command for the production editor of a booklet that's printed on large sheets, which are then folded, gathered and trimmed. You write a short *plan* that says how that's done, and it works out where each page goes on the sheets, and which way up.

It draws both sides of every sheet, lists the pages that share a color side, and shows where blanks are needed. If you give it a page size and papers, it also checks that each sheet fits, and places every page in millimeters, with a bleed if you ask for one. It rejects a plan that can't be made, such as one that leaves two pages joined by a fold, and says why.

## An example
This plan is in examples/revista.folds. It has 19 pages, on a cover (`capa`) that's folded once and an inner sheet (`miolo`) that's folded three times.

```
# A stapled booklet: a 4-page cover around a 16-page section.
pages 19
blanks before 19    # Keep the back cover last.
color 1, 10-11

fold folio  = left over
fold octavo = right over, top over, left over

section capa  = folio
section miolo = octavo

bind nest(capa, miolo)
trim top, right, bottom
```

From this folder, build the program and run it on the plan:

```
stet build
tmp/main examples/revista.folds
```

The second command prints:

```
19 pages in a booklet of 20, on 2 sheets
Blanks: 1 after page 18
Trim: top, right, bottom
Spine: can be stapled through the center fold
Color: 2 of 4 sides
  capa back: needed for 1; available to 19
  miolo back: needed for 10-11; available to 3, 6-7, 14-15, 18

An arrow points to the top of its page. Each back is drawn as you see it
after turning the sheet over like a page. Start folding with the front up.

Section capa: folio, 2 across and 1 down
  1. fold the left half over

  capa front: 2
  ┌───────┬───────┐
  │  2 ↑  │ blank │
  └───────┴───────┘

  capa back, in color: 1, 19
  ┌───────┬───────┐
  │  19 ↑ │  1 ↑  │
  └───────┴───────┘

Section miolo: octavo, 4 across and 2 down
  1. fold the right half over
  2. fold the top half over
  3. fold the left half over

  miolo front: 4-5, 8-9, 12-13, 16-17
  ┌───────┬───────┬───────┬───────┐
  │  9 ↓  │  12 ↓ │  13 ↓ │  8 ↓  │
  ├───────┼───────┼───────┼───────┤
  │  4 ↑  │  17 ↑ │  16 ↑ │  5 ↑  │
  └───────┴───────┴───────┴───────┘

  miolo back, in color: 3, 6-7, 10-11, 14-15, 18
  ┌───────┬───────┬───────┬───────┐
  │  7 ↓  │  14 ↓ │  11 ↓ │  10 ↓ │
  ├───────┼───────┼───────┼───────┤
  │  6 ↑  │  15 ↑ │  18 ↑ │  3 ↑  │
  └───────┴───────┴───────┴───────┘
```

An arrow points to the top of its page. A back is drawn as you see it after turning the sheet over like a page, unless its paper tumbles.

If you take out the plan's `trim` line, it prints no sheets, and gives the line and column of the section at fault:

    examples/revista.folds:10:9: an untrimmed fold at the top of section "miolo" joins page 4 to page 9; add "trim top, right"

## The command
The command takes the name of a plan's file, or `-` to read the plan from standard input. With `--csv`, it prints a row for each page or blank in place of the diagrams. There, columns and rows count from 1 at the top left of the diagram, and rotation is in degrees clockwise.

It exits with 1 if the plan is rejected, with 2 for a wrong command line or a file that can't be read, and with 3 if the output was lost.

## The language
A plan needs one `pages` and one `bind`. Line breaks don't matter, and `#` starts a comment. A name starts with a letter, accented or not, and may go on with digits, `-` and `_`. Define a fold or a paper before its sections, and the sections before `bind`.

| Statement | Meaning |
|-|-|
| `pages 45` | There are 45 pages to print, counting the covers. |
| `fold NAME = STEP, ...` | Names a fold sequence. `fold NAME = flat` is a single leaf. |
| `section NAME, ... = FOLD` | Each name is one sheet, folded that way. With `size`, add `on PAPER`. |
| `bind PART` | How the sections are gathered. Each is used exactly once. |
| `trim top, right, bottom` | The edges that are cut off the gathered booklet. `left` cuts off the spine, for gluing. |
| `color 1, 10-11, capa back` | Pages, or whole sides, that need color. |
| `recto 3, 30` and `verso 28` | These must be right-hand, or left-hand, pages. A blank is added where that takes one. For a spread, give both pages, as in `verso 28  recto 29`. |
| `blanks before 44` | Spare blanks go here, and not at the very end. From this page on, a blank for `recto` or `verso` comes after its page. |
| `size 135 x 205` | The finished page's width and height. Every section then needs a paper. |
| `allowance 3` | What's cut off at each trimmed edge. It needs `size`, and is 0 if it's left out. It has to get past every fold at those edges. |
| `bleed 2` | How far each page is printed past each trimmed edge. It needs `size`. |
| `paper NAME = 660 x 480, OPTION, ...` | Names a paper, and needs `size`. The options are `gripper 12`, `thickness 0.07` and `tumble`, in any order. A gripper or thickness that's left out is 0. |

A page number has no thousands comma. In a plan of 1,000 pages or more, `color`, `recto` and `verso` reject a comma with a digit just before it and exactly three digits just after it. So write `1100` for one page, or `1, 100` for two. In a smaller plan, `1,100` is two pages.

A part is a section, `nest(OUTER, ..., INNER)`, where each goes in the center of the one before, or `stack(FIRST, ..., LAST)`.

The sheet starts on the table with its front up. After the last step, what lies there is the section as it's read: **first page up, upright, and spine on the left.** So most sequences end with `left over`. The sheet's size in pages follows from the steps.

| Step | Meaning |
|-|-|
| `left over` | Lift the left half, and lay it on top of the rest. Also `right`, `top` and `bottom`. |
| `left under` | Fold the left half beneath the rest. |
| `top 1/3 over` | Fold that share of the packet's present size. `top 1/3 over, bottom over` is a letter fold, and `top 1/3 over, bottom under` is a zigzag. |
| `turn clockwise`, `turn counterclockwise` | Give the packet a quarter turn on the table. |
| `flip` | Turn the packet over, like a page. |

A plan is also rejected if the pages don't fit, if a crease would run through a page, if something is nested in a part that has no single center fold, or if a leaf has no fold at the spine and the spine isn't cut off for gluing.

## Real paper
Lengths are millimeters, up to 10,000, with at most three digits after a decimal point. A comma won't do, so `0,07` is rejected. A width or height can't be 0. examples/passatempo.folds has:

    size 135 x 205
    allowance 3
    paper couche = 330 x 240, gripper 10, thickness 0.12
    paper jornal = 660 x 480, gripper 12, thickness 0.07, tumble

    section capa = folio on couche
    section miolo-1, miolo-2 = octavo on jornal

The summary then gives the size and the largest creep, and each section says how much of its paper it needs:

    Size: 135 x 205 mm
    Creep: up to 0.61 mm

    Section miolo-1: octavo, 4 across and 2 down
      Paper jornal: needs 552 x 446 of 660 x 480 mm

The CSV gains `x,y,width,height`, for blanks too. That's the finished page's rectangle as it lies on that side, from the paper's top left corner. Nothing is rounded.

- **Placing.** Each place on a sheet is the page plus the allowance at each edge in `trim`. The places, turned as the diagram shows, butt together in one block, which is cut out before folding. On the front, the block is centered left to right, and stands on the gripper margin, a strip along the bottom that takes no ink. It's never turned to fit.
- **Tumbling.** A paper with `tumble` is turned head to foot to print its back, whose diagram, columns, rows, rotations and positions are as seen after that turn. The back is gripped at the bottom too, so the paper needs room for two strips.
- **Creep.** Inner leaves stick out, and are trimmed narrower. A leaf's creep is the sum of the thicknesses of the spine folds that wrap around its own, and both its pages lose that much at the outer edge. Folds side by side don't wrap each other. There's creep only when `right` is trimmed and `left` isn't.
- **Cutting folds.** The allowance must be more than the depth of every fold at a trimmed edge. A spine fold's depth is the sum of the thicknesses of the spine folds that wrap around it, as for creep, and any other fold's is 0. An edge with no fold needs no allowance.

A plan is rejected if a section's block and strips exceed its paper, if creep leaves a page no width, or if the knife misses a fold. Adding `trim left` to examples/passatempo.folds, with `allowance 0.5`, gives:

    examples/passatempo.folds:14:18: the knife misses a fold at the left of section "miolo-2"; the allowance must be more than 0.61 mm

**Limits**
- That rule leaves the knife no margin. An allowance that's 0.001 mm past the deepest fold is accepted, so add what your knife wanders.
- With `trim left`, inner leaves aren't shifted for their depth. A leaf whose fold lies 0.61 mm in loses that much less at the spine than the CSV expects, and its pages end up that much farther from it.
- A cover that's wrapped around a glued block gets no room for its spine, and has to be placed by hand. The CSV puts its front and back just two allowances apart, however thick the block is. With `allowance 3` that's 6 mm, while twelve stacked octavos of `thickness 0.1` are 9.6 mm thick.

## Bleed
The knife wanders, so a page that's colored to its edge is printed a little larger than it ends up. With `bleed 2`, the summary has `Bleed: 2 mm`, and the CSV gains `print_x,print_y,print_width,print_height`, measured as `x,y,width,height` are. That's the finished rectangle, grown by the bleed at each edge in `trim`. A page that creep has narrowed grows from its narrowed edge. A blank isn't printed, so its four fields are empty. Nothing else changes, and `bleed 0` has the line and the columns too.

There's always room for a bleed that's no wider than the allowance. A wider one is rejected if it makes a page leave its paper, enter the gripper margin, or overlap another page, that page's bleed or a blank. Adding `bleed 4` to examples/passatempo.folds gives:

    examples/passatempo.folds:13:9: a bleed of 4 mm makes page 1 of section "capa" enter the gripper margin, since the allowance is 3 mm

## How sure it is
A rule that's *proved* has been shown by the compiler to hold for every plan. One that's *tested* has been tried on many plans, but not on all.

**It's proved** that if your plan is accepted, and the paper folds as the program thinks:
- Every page is placed exactly once, and the two pages of a leaf are consecutive and back to back.
- No fold is left to join two pages, except at the spine.
- With a size, no page overlaps another, leaves its paper or enters the gripper margin, and the allowance gets past every fold that's trimmed. A bleed is checked against the paper, the margin and the other pages on every run.

**It's only tested** that real paper folds as the program thinks, and so that the finished booklet reads in order and upright. The tests fold thousands of booklets on simulated paper. Reading your plan, printing the diagrams and the CSV, and where the spare blanks go are only tested too.

The rest of this section is the full account, for a programmer or a reviewer.

### In full
An accepted plan becomes a *layout*: a list of each page's sheet, side, place, rotation and rectangles. The proofs go from the plan, once it's been read, to that layout, and cover the runs that finish without a panic. Reading the plan, and writing the layout out as diagrams or CSV, are only tested.

The proofs take the program's word for which leaf ends up on top, and which way it faces. So it's tested, and not proved, that each edge and fold ends up where the layout says.

**Proved of every layout** (the claims on `impose`, in the terms of src/rules.stet)
- It lists every page exactly once, in order, and `recto` and `verso` are obeyed.
- A leaf's two faces are back to back on one sheet, with their heads at the same edge, whether the sheet is turned like a page or its paper says to tumble it. They're consecutive pages, unless one is a blank.
- Each place on each side of each sheet has exactly one page or blank.
- Wherever two pages are neighbors on a side, the fold between them is at the spine or at an edge in `trim`. Unless the spine is cut off, every leaf has a fold there.
- Such neighbors are a recto and a verso, and meet head to head, foot to foot, spine to spine or outer edge to outer edge, so folding them takes no tear.
- Each section is folded by its own sequence, and the sections are nested and stacked as `bind` says. That never loses, repeats or reorders a section's leaves.

**Proved of every layout with a size,** for pages and blanks alike
- A leaf's two pages cover exactly the same piece of paper, whichever way the sheet is turned.
- No page overlaps another, leaves its paper, or enters the gripper margin, and none is empty.
- The block is centered, and stands on the front's gripper margin. Each page's rectangle is its place in that block, less the allowance at each trimmed edge and the creep at the outer edge.
- What a section needs is exactly its block and its strips, and its paper has room for that.
- When `right` is trimmed and `left` isn't, a leaf's creep is the total thickness of the spine folds that join an earlier leaf to a later one. Otherwise it's 0.
- The allowance is more than the depth of every fold at a trimmed edge, where a spine fold's depth is that same total. Two neighbors that the knife has to part have paper between them.

**Proved of every layout with a bleed**
- Each page is printed in its finished rectangle, grown by exactly the bleed at the trimmed edges and at no others. That covers the whole finished page. A blank isn't printed.
- A bleed never moves or resizes a finished page.
- No printed rectangle overlaps another or a blank, leaves its paper, or enters the gripper margin. This is checked on every run, and a plan that would break it is rejected.
- If both of a leaf's pages are printed, they cover exactly the same piece of paper, bleeds and all.

**Proved of single steps.** That each step is given the right input, and that its answer is the one that's shown, is only tested.
- An accepted fold ends at the size of one page, and creases only between pages.
- An accepted plan binds each section exactly once.
- Gathering is refused exactly when something is nested in a part that has no center. A part has a center if its spine folds all lie inside one another, and no other fold holds its middle shut.
- Glue is advised exactly when the spine is cut off. Otherwise, staples are advised exactly when the whole booklet has a center, and its spine folds are called side by side exactly when they don't all lie inside one another.
- Pages are refused only if no arrangement of blanks would fit them. If the refusal counts blanks, that many would do, and no fewer.
- An untrimmed fold is reported only where two leaves are really joined, at an edge that isn't trimmed.
- A paper is refused only if it's too small for its section's block and strips, and creep only if it takes a leaf's whole width.
- An allowance is refused exactly when there's a fold at a trimmed edge that it doesn't get past. The fold that's found for the message is a real one, and none is deeper.
- A bleed is refused only if a rectangle really leaves its paper, enters the gripper margin or overlaps another on its side.
- A side is chosen for color exactly when it was asked for, or holds a page that was.
- A rejected plan prints no sheets, and the command exits with 1.

**Only tested**
- **That real paper folds as the compiler thinks.** A separate model prints the diagrams on simulated paper, folds it in three dimensions and reads the booklet. It's run on every sequence of up to three half folds, turns and flips, on generated booklets, on generated sequences of up to seven steps with any fractions, and on sheets of 1,024 leaves. The printers' usual 4-, 8- and 16-page schemes are tested too.
- **That folding brings each rectangle to just what the knife leaves.** On generated booklets and papers, tumbled or not, the model prints the CSV's rectangles, cuts out the block, folds it and measures them. It works out creep and the deepest trimmed fold from its own folds, checks the summary's `Size`, `Creep` and `Paper` lines, and checks that 0.001 mm too little paper, width or allowance is refused.
- **That folding brings a bleed past just the trimmed edges, and that one within the allowance is never refused.** The model folds the printed rectangles too, and checks that a bleed changes no other output. It then finds the widest bleed that has room, which has to be printed in full, and checks that 0.001 mm more is refused.
- **That a good plan is accepted.** The model says which of its plans have to be, under every choice of trimming. The limits on leaves and brackets are tested on both sides.
- **Writing the diagrams and the CSV.** For every booklet that the model folds, plates that are made from the CSV have to match the diagrams, and the printed instructions, and what's said of the spine, have to match its folds. Generated plans check the color that's shown in the summary, the diagrams and the CSV.
- **Where the blanks go,** including `blanks before`, and how they're listed.
- **Reading the plan,** with any line endings, the wording and order of messages, and that no plan causes a panic.

## Where the code is
These files are in src/, and the longer proofs are in src/proofs/. Run `stet prove --thorough` and `stet test --thorough --scripts` to check a change. NOTES.md has the rules that must always hold.

| Job | Files |
|-|-|
| Reading a plan | plan.stet reads the statements, with tokens.stet for words and numbers and requests.stet for page lists. |
| Making a layout | impose.stet takes the steps in order, and layout.stet has the types of its result. The steps are in paper.stet (folding), gathering.stet, paging.stet, placing.stet and binding.stet (nesting and trimming). |
| Real paper | press.stet has lengths and papers, measure.stet the pages' rectangles, depth.stet creep and the knife, and ink.stet the bleed. |
| Saying what was found | report.stet writes the diagrams and the CSV, with color.stet to choose the color sides. refusals.stet words the mistakes that are found after a plan is read. |
| Checking it | rules.stet defines what's claimed of a layout. workshop.tests and pressroom.tests are the model of paper, and they share no code with the compiler. |
