import ./helpers { verdict }
import ./layout { Plate }
import ./paper { Side }

const folds = """
  fold folio = left over
  fold quarto = top over, left over
  fold octavo = right over, top over, left over

  """

fn layout(text: Str) -> Layout { impose(plan.parse(folds + text)) }

// Lists a plate's pages row by row, each with the first letter of the edge that its head points to.
fn shown(layout: Layout, section: Size, side: Side) -> Text {
  layout.placements
    .filter(placement => placement.spot.plate == Plate { section, side })
    .sorted_by(placement => (placement.spot.row, placement.spot.column))
    .map(placement => "{placement.page else 0}{placement.head.name[..1]}")
    .join(" ")
}

fn complaint(text: Str) -> Text {
  said = verdict(folds + text, whole => { _ = impose(plan.parse(whole)) })
  if said != "accepted" and not said.contains(" -> ") { panic("the mistake has no place") }
  said
}

test "the printers' usual schemes for 4, 8 and 16 pages" {
  folio = layout("pages 4 section a = folio bind a")
  expect shown(folio, 0, :front) == "2t 3t"
  expect shown(folio, 0, :back) == "4t 1t"

  quarto = layout("pages 8 section a = quarto bind a trim top")
  expect shown(quarto, 0, :front) == "3b 6b 2t 7t"
  expect shown(quarto, 0, :back) == "5b 4b 8t 1t"

  octavo = layout("pages 16 section a = octavo bind a trim top, right")
  expect shown(octavo, 0, :front) == "7b 10b 11b 6b 2t 15t 14t 3t"
  expect shown(octavo, 0, :back) == "5b 12b 9b 8b 4t 13t 16t 1t"
}

test "turning the sheet lays the pages on their sides" {
  turned = layout("pages 4 fold f = turn clockwise, left over section a = f bind a")
  expect shown(turned, 0, :front) == "3l 2l"
  expect shown(turned, 0, :back) == "4r 1r"
}

test "nesting and stacking" {
  nested = layout("pages 12 section a, b, c = folio bind nest(a, b, c)")
  expect [0, 1, 2].map(section => shown(nested, section, :back)) == ["12t 1t", "10t 3t", "8t 5t"]
  expect nested.binding == :staples
  expect nested == layout("pages 12 section a, b, c = folio bind nest(nest(a, b), c)")

  wrapped = layout("pages 11 section a, b, c = folio bind nest(c, stack(a, b))")
  expect [0, 1, 2].map(section => shown(wrapped, section, :back)) == ["6t 3t", "10t 7t", "0t 1t"]
  expect wrapped.binding == :thread
}

test "a plan that can't be made says where and why" {
  expect complaint("pages 16 section a = octavo bind a trim bottom")
    == "a -> an untrimmed fold at the top of section \"a\" joins page 2 to page 7; add \"trim top, right\""
  expect complaint("pages 3 section a = octavo bind a trim top")
    == "a -> an untrimmed fold at the right of section \"a\" joins a blank to a blank; add \"trim right\""
  expect complaint("pages 4 fold f = right over section a = f bind a trim right")
    .starts_with("a -> the leaf of section \"a\" with page 1 and page 2 would fall out")
  expect complaint("pages 4 section a, b, c = folio bind nest(stack(a, b), c)")
    .starts_with("stack(a, -> nothing can be nested in this")
  expect complaint("pages 4 fold f = top over, left 1/3 over section a = folio bind a")
    .starts_with("left -> this crease runs through a page")
  expect complaint("pages 4 fold f = flip{", top over".repeat(11)} section a = f bind a")
    == "top -> this needs a sheet of more than 1,024 leaves"
  expect complaint("pages 5 section a = folio bind a")
    == "5 -> the sections hold 4 pages, which is too few for 5 pages"
  expect complaint("pages 4 recto 2 section a = folio bind a")
    .ends_with("too few for 4 pages and the 1 blank that recto and verso call for")
  expect complaint("pages 4 recto 2 verso 3 blanks before 3 recto 4 section a = folio bind a")
    .ends_with("too few for 4 pages and the 1 blank that recto and verso call for")
}

test "a complaint names the section at fault, when that isn't the first" {
  expect complaint("pages 12 section a = folio section b = quarto bind nest(a, b)")
    == "b -> an untrimmed fold at the top of section \"b\" joins page 4 to page 5; add \"trim top\""
  expect complaint("pages 6 fold f = flat section a = folio section b = f bind nest(a, b)")
    .starts_with("b -> the leaf of section \"b\" with page 3 and page 4 would fall out")
}

// Returns the steps that roll up a strip of this many leaves, one at a time.
fn rolled(edge: Str, leaves: Int) -> Text {
  List.filled_by(leaves - 1, done => "{edge} 1/{leaves - done} over").join(", ")
}

test "a sheet can have 1,024 leaves, and not 1,025" {
  rest = " section a = f bind a trim top, right, bottom, left"
  expect layout("pages 1 fold f = {rolled("left", 1024)}" + rest).grids
    == [Grid { columns: 1024, rows: 1 }]
  expect complaint("pages 1 fold f = {rolled("left", 25)}, {rolled("top", 41)}" + rest)
    == "left -> this needs a sheet of more than 1,024 leaves"
}

test "a block and its strips may fill the paper, but not exceed it or be turned to fit" {
  start = "pages 4 size 100 x 150 allowance 1 trim top, right paper p = "
  rest = " section a = folio on p bind a"
  expect complaint(
    start + each("202 x 151", "202x161, gripper 10", "202x171, gripper 10, tumble") + rest
  ) == "accepted"
  expect complaint(start + "151 x 202" + rest)
    == "a -> section \"a\" needs 202 x 151 mm, but paper \"p\" is 151 x 202 mm"
  expect complaint(start + each("201.999 x 151", "202 x 150.999") + rest)
    .contains("needs 202 x 151 mm")
  expect complaint(start + "202 x 160.999, gripper 10" + rest).contains("needs 202 x 161 mm")
  expect complaint(start + "202 x 170.999, gripper 10, tumble" + rest)
    .contains("needs 202 x 171 mm")
}

test "a paper that's too small comes after other mistakes, and the first such section is named" {
  start = "size 10 x 10 paper big = 99 x 99 paper small = 1 x 1 section a = folio on big "
    + "section b, c = quarto on small bind nest(c, b, a) "
  expect complaint(start + "pages 21 trim top").contains("too few")
  expect complaint(start + "pages 20").contains("untrimmed fold")
  expect complaint(start + "pages 20 trim top").starts_with("b, -> section \"b\" needs 20 x 20 mm")
}

test "a block can need far more than the longest length" {
  expect complaint("""
    pages 1  size 10000 x 10000  allowance 10000  paper p = 10000 x 10000, gripper 10000, tumble
    fold f = {rolled("left", 1024)}  section a = f on p  bind a  trim top, right, bottom, left
    """)
    .contains("needs 30720000 x 50000 mm")
}

// Three folios, one inside another, whose pages are 1 mm wide. The inner one has a creep of 1 mm.
const thick = """
  size 1 x 1  paper p = 2 x 1, thickness 0.5  section a, b, c = folio on p  bind nest(a, b, c)

  """

test "creep has to leave every leaf some width, even a blank one" {
  expect complaint(thick + "pages 12 trim right")
    == "c -> a creep of 1 mm leaves page 5 of section \"c\" no width, since a page is 1 mm wide"
  expect complaint(thick + "pages 5 verso 5 trim right").contains("leaves page 5 of")
  expect complaint(thick + "pages 4 trim right").contains("leaves a blank of")
  expect complaint(thick.replace("0.5", "0.499") + "pages 12 trim right") == "accepted"
  expect complaint(thick + "pages 12 trim right allowance 1").contains("needs 4 x 1 mm")
}

test "there's creep only when the outer edge is trimmed and the spine isn't" {
  trim = each("", "trim top, bottom", "trim left", "trim left, right")
  expect layout(thick.replace("2 x 1", "10 x 5") + "pages 12 allowance 2 " + trim).measures?.creeps
    == List.filled(6, press.Mm(0))
}

// The block has 5 mm to spare at each side, and 6 mm above it.
const small_folio = """
  pages 4  size 10 x 20  allowance 1  paper p = 32 x 30, gripper 2  section a = folio on p  bind a

  """

test "a bleed may pass the allowance where there's room, up to the paper's edge" {
  expect complaint(small_folio + each("trim right bleed 6", "trim top bleed 8", "bleed 10000"))
    == "accepted"
  expect complaint(small_folio + each("trim right bleed 6.001", "trim top bleed 8.001"))
    .contains("makes page 1 of section \"a\" leave its paper")
  expect complaint(small_folio.replace("pages 4", "pages 1 verso 1") + "trim right bleed 6.001")
    == "a -> a bleed of 6.001 mm makes page 1 of section \"a\" leave its paper, since the allowance is 1 mm"
}

test "a bleed may touch the gripper margin, but not enter it" {
  expect complaint(small_folio + "trim bottom bleed 1") == "accepted"
  expect complaint(small_folio + "trim bottom bleed 1.001")
    == "a -> a bleed of 1.001 mm makes page 1 of section \"a\" enter the gripper margin, since the allowance is 1 mm"
  expect complaint(small_folio.replace(", gripper 2", "") + "trim bottom bleed 1.001")
    .contains("leave its paper")
}

test "a tumbled back keeps its bleed out of its own gripper margin" {
  text = small_folio.replace("32 x 30, gripper 2", "32 x 27, gripper 2, tumble") + "trim top "
  expect complaint(text + "bleed 3") == "accepted"
  expect complaint(text + "bleed 3.001").contains("page 1 of section \"a\" enter the gripper")
}

// On each side, the two rows of pages are head to head and 2 mm apart.
const small_quarto = """
  size 10 x 20  allowance 1  paper p = 99 x 99  section a = quarto on p  bind a  trim top

  """

test "two bleeds may touch, but not overlap" {
  expect complaint(small_quarto + "pages 8 bleed 1") == "accepted"
  expect complaint(small_quarto + "pages 8 bleed 1.001")
    == "a -> a bleed of 1.001 mm makes page 2 of section \"a\" overlap page 3, since the allowance is 1 mm"
  expect complaint(small_quarto.replace("allowance 1", "") + "pages 8 bleed 0")
    .contains("the knife misses a fold")
  expect complaint(small_quarto.replace("allowance 1", "") + "pages 8 bleed 0.001")
    .ends_with("overlap page 3, since the allowance is 0 mm")
}

test "a blank has no bleed, and no other page's may reach it" {
  expect complaint(small_quarto + "pages 2 bleed 2") == "accepted"
  expect complaint(small_quarto + "pages 2 bleed 2.001")
    .contains("makes page 2 of section \"a\" overlap a blank")
  expect complaint(small_quarto + "pages 2 blanks before 1 bleed 2.001")
    .contains("makes a blank of section \"a\" overlap page 1")
}

test "two bleeds can overlap corner to corner, between blanks" {
  // Pages 1 and 3 are diagonally apart on the front, and page 2 is alone on the back.
  text = small_quarto + "pages 3 verso 1, 2, 3 trim left "
  expect complaint(text + "bleed 1") == "accepted"
  expect complaint(text + "bleed 1.001").contains("makes page 1 of section \"a\" overlap page 3")
}

test "creep makes room for a bleed, and too much creep is reported first" {
  text = """
    pages 8  size 1 x 1  paper wide = 9 x 1, thickness 0.25  paper exact = 2 x 1
    section a = folio on wide  section b = folio on exact  bind nest(a, b)  trim right

    """
  expect complaint(text + "bleed 0.25") == "accepted"
  expect complaint(text + "bleed 0.251")
    .starts_with("b -> a bleed of 0.251 mm makes page 3 of section \"b\" leave its paper")
  expect complaint(thick + "pages 12 trim right bleed 1").contains("a creep of 1 mm")
}

const roomy = """
  pages 2  size 10 x 20  paper p = 99 x 99, thickness 0.5  fold single = flat
  trim top, right, bottom

  """

test "an edge with no fold needs no allowance, and nor does a plan with no size" {
  expect complaint(roomy + "section a, b = folio on p bind nest(a, b)") == "accepted"
  expect complaint(roomy + "section a, b = single on p bind stack(a, b) trim left") == "accepted"
  expect complaint("pages 2 section a, b = octavo bind nest(a, b) trim top, right, left")
    == "accepted"
}

test "a spine fold is only as deep as the spine folds around it" {
  start = roomy + "trim left section a, b, c = folio on p section x, y = single on p "
  (bound, section, depth) = each<(Str, Str, Str)>(
    ("stack(a, b, nest(c, stack(x, y)))", "a", "0"),
    ("nest(a, stack(x, b, y, c))", "b", "0.5"),
    ("stack(x, a, nest(b, c, y))", "c", "0.5"),
    ("nest(a, stack(x, nest(b, c, y)))", "c", "1"),
  )
  expect complaint("{start} bind {bound}")
    .ends_with("left of section \"{section}\"; the allowance must be more than {depth} mm")
}

test "the deepest fold is named, and any fold but the spine's has no depth" {
  text = roomy + "section a, b = octavo on p bind nest(a, b) "
  expect complaint(text).ends_with("top of section \"a\"; the allowance must be more than 0 mm")
  expect complaint(text + "allowance 0.001") == "accepted"
  expect complaint(text + "trim left")
    == "b -> the knife misses a fold at the left of section \"b\"; the allowance must be more than 3.5 mm"
}

test "a fold that the knife misses comes after every other mistake" {
  text = "size 1 x 1 paper p = 2 x 2, thickness 0.5 section a = quarto on p bind a trim top "
  expect complaint(text + "pages 8").contains("the knife misses")
  expect complaint(text + "pages 9").contains("too few")
  expect complaint(text.replace("top", "left") + "pages 8").contains("untrimmed fold")
  expect complaint(text.replace("2 x 2", "1 x 2") + "pages 8").contains("needs 2 x 2 mm")
  expect complaint(text.replace("0.5", "1") + "pages 8 trim right").contains("a creep of 1 mm")
  expect complaint(text + "pages 8 bleed 1").contains("a bleed of 1 mm")
}
