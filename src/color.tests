import ./output { csv_for, read_diagram, read_rows, sheets_for }

// Returns the numbers in a list such as "1, 4-5, 8".
fn read_runs(text: Str) -> List<Int> {
  var pages = List<Int>()
  for run in text.split_text(", ") {
    (first, last) = run.cut('-')
    from = first.to_int() else panic("not a list of pages: {text}")
    to = (last else first).to_int() else panic("not a list of pages: {text}")
    for page in from..=to { pages.push(page) }
  }

  pages
}

// Returns the pages that are listed after these words, up to a semicolon.
fn pages_after(line: Str, words: Str) -> List<Int> {
  (_, some(rest)) = line.cut_text(words) else return []
  if rest == "no pages" { [] } else { read_runs(rest.cut(';').0) }
}

type SheetNumber = Int where 0 <= it < 5
type Wish = pages(first: u8, more: [Bool; 3]) | side(SheetNumber, is_front: Bool)

test "the summary, the diagrams and the CSV have color just where it was asked for" (
  wishes: [Wish?; 4],
  fewer: u8,
  blanks_before: u8,
) {
  pages = 34 - fewer % 34
  var text = """
    pages {pages}  blanks before {pages - blanks_before % pages}
    fold folio = left over  fold single = flat  fold quarto = top over, left over
    fold octavo = right over, top over, left over
    section s0 = folio  section s1 = octavo  section s2 = single  section s3 = quarto
    section s4 = folio  bind nest(s4, stack(s3, s2, nest(s0, s1)))
    trim top, right, bottom, left

    """
  var wanted = Set<Int>(), in_color = Set<Text>()
  for wish in wishes.filter_map(wish => wish) {
    match wish {
      :pages(start, more) => {
        first = 1 + start % pages
        last = min(first + more.count(is_more => is_more), pages)
        text.add(if first == last { "color {first}\n" } else { "color {first}-{last}\n" })
        for page in first..=last { wanted.add(page) }
      }
      :side(number, is_front) => {
        plate = "s{number} {if is_front { "front" } else { "back" }}"
        text.add("color {plate}\n")
        in_color.add(plate)
      }
    }
  }

  output = sheets_for(text)
  rows = read_rows(csv_for(text))
  for plate in Set.of(rows.map(row => "{row.section} {row.side}")) {
    cells = read_diagram(output, plate).flat_map(row => row)
    held = cells.filter_map(cell => cell.cut(' ').0.to_int()).sorted()
    if held.any(page => wanted.has(page)) { in_color.add(plate) }

    // A plate has a heading, and if it's in color, it has a line in the summary before that.
    lines = output.lines().filter(line => line.starts_with("  {plate}"))
    expect lines.size == 1 + Int(in_color.has(plate))
    expect pages_after(lines[lines.size - 1], ": ") == held
    expect lines[lines.size - 1].contains(", in color:") == in_color.has(plate)
    if in_color.has(plate) {
      expect pages_after(lines[0], "needed for ") == held.filter(page => wanted.has(page))
      expect pages_after(lines[0], "available to ") == held.filter(page => not wanted.has(page))
    }
  }

  count = if in_color.is_empty() { "none" } else { "{in_color.size} of 10 sides" }
  expect output.contains("\nColor: {count}\n")
  for row in rows {
    expect row.color == if in_color.has("{row.section} {row.side}") { "yes" } else { "no" }
  }
}
