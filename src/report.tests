import ./output { csv_for, sheets_for }

test "runs of pages" {
  expect runs([]) == ""
  expect runs([1, 4, 5, 8, 9, 10]) == "1, 4-5, 8-10"
}

test "blanks at the start, in the middle and at the end" {
  text = sheets_for("""
    pages 3  verso 1  recto 3  verso 2
    fold f = left over  section a, b = f  bind stack(a, b)
    """)
  expect text.contains("Blanks: 1 before page 1, 1 after page 1, 3 after page 3\n")
  expect text.contains("Spine: has folds side by side")
  expect text.contains("b front: no pages\n")
}

test "a roll fold's spine has no folds side by side" {
  text = sheets_for("""
    pages 8  fold roll = right 1/4 over, right 1/3 over, left over  section a = roll
    bind a  trim right
    """)
  expect text.contains("Spine: has one center fold, but can't be opened there until it's trimmed\n")
}

test "each kind of step is put in words" {
  text = sheets_for("""
    pages 6  fold f = flip, top 1/3 under, turn clockwise, left over, turn counterclockwise
    section a = f  bind a  trim left, top, bottom
    """)
  expect text.contains("""
    Section a: f, 1 across and 3 down
      1. turn over, like a page
      2. fold the top 1/3 under
      3. turn a quarter clockwise
      4. fold the left half over
      5. turn a quarter counterclockwise
    """)
  expect text.contains("Trim: top, bottom, left\nSpine: is trimmed off")
}

test "the pages that share a color side" {
  text = sheets_for("""
    pages 20  fold folio = left over  fold octavo = right over, top over, left over
    section capa = folio  section miolo = octavo  bind nest(capa, miolo)  trim top, right
    color 10-11, 3, capa back
    """)
  expect text.contains("""
    Color: 2 of 4 sides
      capa back: available to 1, 20
      miolo back: needed for 3, 10-11; available to 6-7, 14-15, 18

    """)
  expect text.contains("capa front: 2, 19\n") and text.contains("capa back, in color: 1, 20\n")
  expect text.contains("miolo front: 4-5,") and text.contains("miolo back, in color: 3, 6-7,")
}

test "color sides are listed in the order of the diagrams" {
  expect sheets_for("pages 8 fold f = left over section a, b = f bind nest(b, a) color 1-3")
    .contains("""
      Color: 3 of 4 sides
        a back: needed for 3; available to 6
        b front: needed for 2; available to 7
        b back: needed for 1; available to 8

      """)
}

test "a diagram's cells widen for long page numbers" {
  text = sheets_for("""
    pages 1024  fold f = left over{", top over".repeat(8)}  section a = f
    bind a  trim top, right, bottom, left
    """)
  expect text.contains("│ 1024 ↑ │")
  expect text.lines().filter(line => line.contains("│")).all(line => line.char_count() == 21)
}

test "color follows a page that a blank has moved" {
  start = "pages 2 fold f = left over section a = f bind a color 1 "
  expect sheets_for(start).contains("Color: 1 of 2 sides\n  a back: needed for 1\n")
  expect sheets_for(start + "verso 1")
    .contains("1 of 2 sides\n  a front: needed for 1; available to 2\n")
  expect sheets_for(start + "verso 1 color a back").contains("  a back: no pages\n")
}

test "blanks go only where they're needed or spare, and are all listed" (
  hands: [(u8, Bool)?; 4],
  count: u8,
  before: u8?,
) {
  pages = 60 - count % 60
  split = if before is some(back) { pages - back % pages } else { pages + 1 }
  var text = "pages {pages} fold f = left over{", top over".repeat(4)} section a = f bind a "
  text.add("trim top, right, bottom, left ")
  if before is not none { text.add("blanks before {split} ") }

  var is_recto = Map<Int, Bool>()
  for (number, wish) in hands.filter_map(hand => hand) {
    page = pages - number % pages
    text.add("{if is_recto.get_or_insert(page, wish) { "recto" } else { "verso" }} {page} ")
  }

  // Pages are dealt from the front up to the split, and then from the back down to it.
  var booklet = List<Int?>.filled(64, none), next = 0
  for page in 1..split {
    if is_recto.get(page) == (next % 2 == 1) { next += 1 }
    booklet[next] = page
    next += 1
  }

  next = 63
  for page in reverse split..=pages {
    if is_recto.get(page) == (next % 2 == 1) { next -= 1 }
    booklet[next] = page
    next -= 1
  }

  expect csv_for(text).lines()[1..].map(line => line.cut(',').0.to_int()) == booklet

  var listed = List<Text>()
  for page, blanks in booklet.split_where(slot => slot is not none) {
    if blanks.is_empty() { continue }
    listed.push("{blanks.size} {if page == 0 { "before page 1" } else { "after page {page}" }}")
  }

  expect sheets_for(text).contains("\nBlanks: {listed.join(", ")}\n")
}

test "only a tumbled back says so, and the legend explains it only if there is one" {
  start = """
    pages 8  fold f = left over  size 1 x 1  paper plain = 2 x 1  paper turned = 2 x 1, tumble
    section a = f on plain  section b = f on
    """
  text = sheets_for(start + " turned bind nest(a, b) color 3")
  expect text.contains("""
    Start folding with the front up.
    A tumbled back is drawn as you see it after turning the sheet head to foot.

    Section a:
    """)
  expect text.contains("  a back: 1, 8\n") and text.contains("  b front: 4-5\n")
  expect text.contains("""
      b back, tumbled, in color: 3, 6
      ┌───────┬───────┐
      │  3 ↓  │  6 ↓  │
    """)
  expect not sheets_for(start + " plain bind nest(a, b)").contains("tumbled")
}

test "the size is in the summary, and each section says how much of its paper it needs" {
  text = sheets_for("""
    pages 2  size 100.50 x 150  paper p = 110 x 160.125, gripper 0.010  fold f = flat
    section a = f on p  bind a  trim left
    """)
  expect text.contains("Trim: left\nSize: 100.5 x 150 mm\nCreep: none\nSpine: ")
  expect text.contains("1 down\n  Paper p: needs 100.5 x 150.01 of 110 x 160.125 mm\n\n")
}

test "a bleed adds its line to the summary, even if it's 0, and changes nothing else there" {
  text = """
    pages 4  size 100 x 150  allowance 2  paper p = 210 x 160  fold f = left over
    section a = f on p  bind a  trim top, right
    """
  (given, shown) = each<(Str, Str)>(("0", "0"), ("1.250", "1.25"))
  expect sheets_for("bleed {given} {text}")
    == sheets_for(text).replace("mm\nCreep:", "mm\nBleed: {shown} mm\nCreep:")
}
