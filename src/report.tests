test "runs of pages" {
  expect runs([]) == ""
  expect runs([1, 4, 5, 8, 9, 10]) == "1, 4-5, 8-10"
}

fn report(text: Str) -> Text {
  source = plan.parse(text)
  sheets(source, impose.impose(source))
}

test "blanks at the start, in the middle and at the end" {
  text = report("""
    pages 3  verso 1  recto 3  verso 2
    fold f = left over  section a, b = f  bind stack(a, b)
    """)
  expect text.contains("Blanks: 1 before page 1, 1 after page 1, 3 after page 3\n")
  expect text.contains("Spine: has folds side by side")
  expect text.contains("b front: no pages\n")
}

test "each kind of step is put in words" {
  text = report("""
    pages 6  fold f = flip, top 1/3 under, turn clockwise, left over, turn counterclockwise
    section a = f  bind a  trim left, top, bottom
    """)
  expect text.contains("""
    Section a: f, 1 across and 3 down
      1. turn over, like a page
      2. fold the top 1/3 under
      3. turn a quarter clockwise
      4. fold the left half over
      5. turn a quarter counterclockwise
    """)
  expect text.contains("Trim: top, bottom, left\nSpine: is trimmed off")
}
