// Writing a layout out for people to read.
import ./binding { Binding }
import ./color
import ./layout { Area, Layout, Measures, Placement, Plate, Spot }
import ./paging { Page }
import ./paper { Edge, Grid, Side, Step }
import ./plan { Plan }
import ./press { written, written_size }

table arrow(head: Edge) -> Str {
  :top    => "↑"
  :right  => "→"
  :bottom => "↓"
  :left   => "←"
}

fn label(placement: Placement) -> Text {
  if placement.page is some(page) { "{page} {arrow(placement.head)}" } else { "blank" }
}

fn centered(text: Str, width: Int) -> Text {
  spare = width - text.char_count()
  " ".repeat(spare - spare / 2) + text + " ".repeat(spare / 2)
}

// Every cell is `width` characters wide.
fn diagram(plate: Plate, grid: Grid, spots: Map<Spot, Placement>, width: Int) -> Text {
  rules = List.filled(grid.columns, "─".repeat(width))
  var text = "  ┌{rules.join("┬")}┐\n"
  for row in 0..grid.rows {
    if row > 0 { text.add("  ├{rules.join("┼")}┤\n") }
    text.add("  │")
    for column in 0..grid.columns {
      placement = spots.get(Spot { plate, column, row }) else panic("a place on a sheet is unused")
      text.add("{centered(label(placement), width)}│")
    }

    text.add("\n")
  }

  text + "  └{rules.join("┴")}┘\n"
}

// Writes rising numbers as in "1, 4-5, 8".
fn runs(pages: [Page]) -> Text {
  var parts = List<Text>(), start = 0
  for at, page in pages {
    if pages.get(at + 1) == page + 1 { continue }
    parts.push(if at == start { "{page}" } else { "{pages[start]}-{page}" })
    start = at + 1
  }

  parts.join(", ")
}

fn instruction(step: Step) -> Text {
  match step {
    :fold(fold) => {
      share = if fold.share.of == 2 { "half" } else { "{fold.share.parts}/{fold.share.of}" }
      "fold the {fold.edge.name} {share} {fold.way.name}"
    }
    :turn_clockwise => "turn a quarter clockwise"
    :turn_counterclockwise => "turn a quarter counterclockwise"
    :flip => "turn over, like a page"
  }
}

table binding_advice(binding: Binding) -> Str {
  :staples                => "can be stapled through the center fold"
  :staples_after_trimming => "has one center fold, but can't be opened there until it's trimmed"
  :thread                 => "has folds side by side, so it can't be stapled through the center"
  :glue                   => "is trimmed off, so it has to be glued"
}

// Says where each run of blanks falls, as in "2 after page 5".
fn blank_runs(placements: [Placement]) -> List<Text> {
  var found = List<Text>(), count = 0, previous = 0
  for at, placement in placements {
    if placement.page is some(page) {
      previous = page
      continue
    }

    count += 1
    if placements.get(at + 1) is some(next) and next.page is none { continue }
    found.push(
      if previous == 0 { "{count} before page 1" } else { "{count} after page {previous}" }
    )
    count = 0
  }

  found
}

fn size_lines(measures: Measures) -> Text {
  sizes = measures.sizes
  most = measures.creeps.max() else panic("a booklet has no leaves")
  creep = if most == 0 { "none" } else { "up to {written(most)} mm" }
  bleed = if sizes.bleed is some(length) { "Bleed: {written(length)} mm\n" } else { "" }
  "Size: {written_size(sizes.page.width, sizes.page.height)} mm\n{bleed}Creep: {creep}\n"
}

fn paper_line(measures: Measures, section: Size) -> Text {
  stock = measures.sizes.stocks[section]
  needs = measures.needs[section]
  needed = written_size(needs.width, needs.height)
  "  Paper {stock.name}: needs {needed} of {written_size(stock.size.width, stock.size.height)} mm\n"
}

fn summary(source: Plan, layout: Layout) -> Text {
  blanks = blank_runs(layout.placements)
  trimmed = Edge.all.filter(edge => source.trimmed.has(edge)).map(edge => edge.name)
  pages = source.paging.pages.with_noun("page", "pages")
  sheets = source.sections.size.with_noun("sheet", "sheets")
  size = if layout.measures is some(measures) { size_lines(measures) } else { "" }
  """
    {pages} in a booklet of {layout.placements.size.with_commas()}, on {sheets}
    Blanks: {if blanks.is_empty() { "none" } else { blanks.join(", ") }}
    Trim: {if trimmed.is_empty() { "none" } else { trimmed.join(", ") }}
    {size}Spine: {binding_advice(layout.binding)}

    """
}

const legend = """

  An arrow points to the top of its page. Each back is drawn as you see it
  after turning the sheet over like a page. Start folding with the front up.

  """

const tumble_legend =
  "A tumbled back is drawn as you see it after turning the sheet head to foot.\n"

// Lists each color plate, with the pages that asked for color and those that share it.
fn color_summary(source: Plan, in_color: Set<Plate>, pages_on: Map<Plate, List<Page>>) -> Text {
  if in_color.is_empty() { return "Color: none\n" }

  var text = "Color: {in_color.size} of {2 * source.sections.size} sides\n"
  for plate in in_color.keys().sorted_by(plate => (plate.section, Int(plate.side))) {
    pages = pages_on.get(plate) else []
    needing = pages.filter(page => color.is_requested(source.color, page))
    sharing = pages.filter(page => not color.is_requested(source.color, page))
    var parts = List<Text>()
    if not needing.is_empty() { parts.push("needed for {runs(needing)}") }
    if not sharing.is_empty() { parts.push("available to {runs(sharing)}") }
    if pages.is_empty() { parts.push("no pages") }
    text.add("  {source.sections[plate.section].name} {plate.side.name}: {parts.join("; ")}\n")
  }

  text
}

pub fn sheets(source: Plan, layout: Layout) -> Text {
  var spots = Map<Spot, Placement>(), pages_on = Map<Plate, List<Page>>()
  for placement in layout.placements {
    spots[placement.spot] = placement
    if placement.page is some(page) { pages_on.get_or_insert(placement.spot.plate, []).push(page) }
  }

  width = max("{source.paging.pages}".size + 2, "blank".size) + 2
  in_color = color.color_plates(source.color, layout.placements)
  var text = summary(source, layout) + color_summary(source, in_color, pages_on) + legend
  if layout.turns.has(:tumble) { text.add(tumble_legend) }

  for number, section in source.sections {
    fold = source.folds[section.fold]
    grid = layout.grids[number]
    text.add("\nSection {section.name}: {fold.name}, {grid.columns} across and {grid.rows} down\n")
    if layout.measures is some(measures) { text.add(paper_line(measures, number)) }
    for at, step in fold.steps { text.add("  {at + 1}. {instruction(step)}\n") }

    for side in Side.all {
      plate = Plate { section: number, side }
      pages = if pages_on.get(plate) is some(listed) { runs(listed) } else { "no pages" }
      turned = if side == :back and layout.turns[number] == :tumble { ", tumbled" } else { "" }
      ink = if in_color.has(plate) { ", in color" } else { "" }
      text.add("\n  {section.name} {side.name}{turned}{ink}: {pages}\n")
      text.add(diagram(plate, grid, spots, width))
    }
  }

  text
}

table degrees_clockwise(head: Edge) -> Int {
  :top    => 0
  :right  => 90
  :bottom => 180
  :left   => 270
}

fn add_fields(edit text: Text, area: Area) {
  for length in [area.x, area.y, area.width, area.height] { text.add(",{written(length)}") }
}

fn add_rectangles(edit text: Text, measures: Measures, at: Size) {
  add_fields(edit text, measures.areas[at])
  printed = measures.printed else return
  if printed[at] is some(area) { add_fields(edit text, area) } else { text.add(",,,,") }
}

// Has a row for each position, in reading order. A section's name never needs quotes.
pub fn csv(source: Plan, layout: Layout) -> Text {
  in_color = color.color_plates(source.color, layout.placements)
  var text = "page,section,side,column,row,rotation,color"
  if layout.measures is not none { text.add(",x,y,width,height") }
  if layout.measures?.printed is not none { text.add(",print_x,print_y,print_width,print_height") }
  text.add("\n")
  for at, Placement { page, spot, head } in layout.placements {
    text.add(if page is some(number) { "{number}," } else { "blank," })
    text.add("{source.sections[spot.plate.section].name},{spot.plate.side.name},")
    text.add("{spot.column + 1},{spot.row + 1},{degrees_clockwise(head)},")
    text.add(if in_color.has(spot.plate) { "yes" } else { "no" })
    if layout.measures is some(measures) { add_rectangles(edit text, measures, at) }
    text.add("\n")
  }

  text
}
