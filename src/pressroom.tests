// The model of workshop.tests, on real paper. It prints the CSV's rectangles, with and without a
// bleed, and checks where folding takes them. It shares no code with the compiler either.
import csv
import ./mistakes { Mistake }
import ./output { csv_for, read_diagram, read_rows, sheets_for }
import ./workshop {
  Border, Bounds, Leaf, Point, Recipe, Section, Undoing, bind_statement, define_sections, folio,
  is_hung, make_booklet, outline, perform, trial_run, turned_back, undone_by,
}

// On real paper, a millimeter is this many units. So every length is a multiple of 4, and `outline`
// is exact.
const millimeter: Int = 40_000
const thousandth: Int = millimeter / 1000

fn in_mm(units: Int) -> Text {
  var digits = (units % millimeter / 4).zero_pad(4)
  while digits.ends_with("0") { _ = digits.pop() }
  "{units / millimeter}{if digits.is_empty() { "" } else { "." }}{digits}"
}

fn in_units(text: Str) -> Int {
  (whole, fraction) = text.cut('.')
  units = 4 * ("{whole}{(fraction else "").pad_end(4, '0')}".to_int() else panic("not a length"))
  expect in_mm(units) == text
  units
}

data Span { x: Int, y: Int }

fn Span.written(self) -> Text { "{in_mm(@x)} x {in_mm(@y)}" }

// These are in thousandths of a millimeter. The spare is what a paper has beyond what's needed.
data Supply { spare_x: u16, spare_y: u16, gripper: u16, thickness: u8 }

data Job {
  extra_width: u8,
  extra_height: u16,
  extra_allowance: u8,
  bleed: u8,
  more_blanks: u8,
  trims: [Bool; 4],
  supplies: [Supply; 4],
}

// Returns the same job, with only this border chosen for trimming.
fn Job.trimming(self, border: Border) -> Job {
  var trims = [false; 4]
  trims[Int(border)] = true
  Job { ..self, trims }
}

// A sheet of paper, and the block of places that's cut out of it.
data Sheet {
  columns: Int,
  rows: Int,
  place: Span,
  needs: Span,
  paper: Span,
  gripper: Int,
  thickness: Int,
}

// How far to go outward at each side of a rectangle.
data Margins { top: Int, right: Int, bottom: Int, left: Int }

fn margins_at(borders: [Border], width: Int) -> Margins {
  Margins {
    top: if borders.has(:top) { width } else { 0 },
    right: if borders.has(:right) { width } else { 0 },
    bottom: if borders.has(:bottom) { width } else { 0 },
    left: if borders.has(:left) { width } else { 0 },
  }
}

fn grown(bounds: Bounds, margins: Margins) -> Bounds {
  Bounds {
    top: bounds.top - margins.top,
    right: bounds.right + margins.right,
    bottom: bounds.bottom + margins.bottom,
    left: bounds.left - margins.left,
  }
}

// The CSV's columns for one rectangle.
data Rectangle { section: Text, side: Text, x: Text, y: Text, width: Text, height: Text }

Rectangle is csv.Csv

fn Rectangle.section_number(self) -> Int { @section[1..].to_int() else panic("not a section") }

fn Rectangle.bounds(self) -> Bounds {
  (left, top) = (in_units(@x), in_units(@y))
  Bounds { top, right: left + in_units(@width), bottom: top + in_units(@height), left }
}

// Returns, for each leaf, the thickness of every spine fold that has both ends of its own inside.
fn depths_in(booklet: [Leaf], supplies: [Supply]) -> List<Int> {
  var folds = Map<Text, List<Int>>()
  for at, leaf in booklet {
    for (border, name) in leaf.seams {
      if border == :left { folds.get_or_insert(name, []).push(at) }
    }
  }

  var depths = List.filled(booklet.size, 0)
  for _, inner in folds {
    for name, outer in folds {
      if not (outer[0] < inner[0] and inner[1] < outer[1]) { continue }

      number = name.cut(' ').0[1..].to_int() else panic("a seam doesn't name its section")
      for at in inner { depths[at] += thousandth * supplies[number].thickness }
    }
  }

  depths
}

// A fold that the knife has to get past.
data Fold { border: Border, section: Text, depth: Int }

fn folds_to_cut(booklet: [Leaf], depths: [Int], trimmed: [Border]) -> List<Fold> {
  var folds = List<Fold>()
  for at, leaf in booklet {
    for (border, name) in leaf.seams {
      depth = if border == :left { depths[at] } else { 0 }
      if trimmed.has(border) { folds.push(Fold { border, section: name.cut(' ').0, depth }) }
    }
  }

  folds
}

// A plan on real paper, and what the model expects of it.
data Order {
  sections: List<Section>,
  sheets: List<Sheet>,  // for each section
  pages: Int,
  page: Span,
  trimmed: List<Border>,
  allowance: Int,
  folds: List<Fold>,  // at the trimmed borders
  creeps: List<Int>,  // for each leaf
}

fn Order.faces(self) -> Int { 2 * @creeps.size }

fn Order.most_creep(self) -> Int { @creeps.max() else panic("no leaves") }

// Returns the plan's text.
fn Order.written(self) -> Text {
  papers = @sheets.map(sheet => {
    "{sheet.paper.written()}, thickness {in_mm(sheet.thickness)}, gripper {in_mm(sheet.gripper)}"
  })

  "size {@page.written()}\n{define_sections(@sections, papers)}"
    + "pages {@pages}\n{bind_statement(@sections)}"
    + @trimmed.map(border => "trim {border.name}\n").join("")
    + "allowance {in_mm(@allowance)}\n"
}

fn Order.with_bleed(self, bleed: Int) -> Text { "{@written()}bleed {in_mm(bleed)}" }

// The job's edges are trimmed, and so is any other that has to be.
fn choose_trimming(booklet: [Leaf], job: Job) -> List<Border> {
  Border.all.filter(
    border => job.trims[Int(border)] or match border {
      :left => not is_hung(booklet)
      else => booklet.any(leaf => leaf.seams.any(seam => seam.0 == border))
    }
  )
}

// `front` is the section's diagram, and `upright` is the size of a place in the folded booklet.
fn choose_sheet(section: Section, front: [List<Text>], upright: Span, supply: Supply) -> Sheet {
  var place = upright
  for action in section.actions {
    if action is :turn(_) { place = Span { x: place.y, y: place.x } }
  }

  (columns, rows) = (front[0].size, front.size)
  gripper = thousandth * supply.gripper
  strips = if section.is_tumbled { 2 * gripper } else { gripper }
  needs = Span { x: columns * place.x, y: rows * place.y + strips }
  paper = Span {
    x: needs.x + thousandth * supply.spare_x,
    y: needs.y + thousandth * supply.spare_y,
  }

  Sheet { columns, rows, place, needs, paper, gripper, thickness: thousandth * supply.thickness }
}

// Returns a plan with one blank and room for everything, or none if the sections can't be gathered.
fn choose_order(sections: [Section], job: Job) -> Order? {
  trial = trial_run(sections)
  dummy = try make_booklet(trial, sections)
  trimmed = choose_trimming(dummy, job)

  // The allowance is enough to get past every fold there, and may be 0 if there's none.
  depths = depths_in(dummy, job.supplies)
  folds = folds_to_cut(dummy, depths, trimmed)
  least = folds.map(fold => fold.depth + thousandth).max() else 0
  allowance = least + thousandth * job.extra_allowance

  // The page is wide enough for its creep.
  has_creep = trimmed.has(:right) and not trimmed.has(:left)
  creeps = if has_creep { depths } else { List.filled(dummy.size, 0) }
  most_creep = creeps.max() else panic("no leaves")
  page = Span {
    x: most_creep + thousandth * (1 + 17 * Int(job.extra_width)),
    y: thousandth * (2 + Int(job.extra_height)),
  }

  cut = margins_at(trimmed, allowance)
  place = Span { x: cut.left + page.x + cut.right, y: cut.top + page.y + cut.bottom }
  sheets = List.filled_by(sections.size, number => {
    front = read_diagram(trial, "s{number} front")
    choose_sheet(sections[number], front, place, job.supplies[number])
  })

  Order { sections, sheets, pages: 2 * dummy.size - 1, page, trimmed, allowance, folds, creeps }
}

// An allowance that's a thousandth past the deepest fold is accepted, and any less is refused.
fn check_knife(order: Order, job: Job) {
  deepest = order.folds.map(fold => fold.depth).max() else return
  _ = sheets_for(Order { ..order, allowance: deepest + thousandth }.written())

  complaints = order.folds.filter(fold => fold.depth == deepest).map(fold => {
    "the knife misses a fold at the {fold.border.name} of section \"{fold.section}\"; "
      + "the allowance must be more than {in_mm(deepest)} mm"
  })

  for allowance in [deepest, max(deepest - thousandth * job.extra_allowance, 0)] {
    expect sheets_for(Order { ..order, allowance }.written()) fails Mistake { message, .. }
      and complaints.has(message)
  }
}

// The diagrams fold into the booklet, and the size, the creep and each paper are given rightly.
fn check_printed_sheets(order: Order) {
  output = sheets_for(order.written())
  booklet = make_booklet(output, order.sections) else panic("the same sections nested before")
  expect booklet.flat_map(leaf => leaf.faces)
    == List.filled_by(order.faces(), at => if at < order.pages { "{at + 1}" } else { "blank" })

  creep = if order.most_creep() == 0 { "none" } else { "up to {in_mm(order.most_creep())} mm" }
  expect output.contains("\nSize: {order.page.written()} mm\nCreep: {creep}\n")
  for number, sheet in order.sheets {
    expect output.contains(
      "  Paper p{number}: needs {sheet.needs.written()} of {sheet.paper.written()} mm\n"
    )
  }
}

// Prints a rectangle, cuts out the block and folds it. Returns where the rectangle then is, from
// the top left of the folded section.
fn fold_rectangle(rectangle: Rectangle, sheet: Sheet, section: Section) -> Bounds {
  Bounds { top, right, bottom, left } = rectangle.bounds()
  expect 0 <= left < right <= sheet.paper.x and 0 <= top < bottom <= sheet.paper.y - sheet.gripper

  var points: List<Point> = [
    Point { x: left, y: top, z: 1, mark: :ink("") },
    Point { x: right, y: bottom, z: 1, mark: :ink("") },
  ]
  if rectangle.side == "back" {
    points = turned_back(points, sheet.paper.x, sheet.paper.y, section.is_tumbled)
  }

  // Every line between places gets a point, so that the packet's outline is always marked.
  block_x = (sheet.paper.x - sheet.columns * sheet.place.x) / 2
  block_y = sheet.paper.y - sheet.gripper - sheet.rows * sheet.place.y
  for line in 0..=max(sheet.columns, sheet.rows) {
    points.push(Point {
      x: block_x + min(line, sheet.columns) * sheet.place.x,
      y: block_y + min(line, sheet.rows) * sheet.place.y,
      z: 0,
      mark: :seam(""),
    })
  }

  for action in section.actions { points = perform(points, action) }
  packet = outline(points[2..])
  outline(points[..2].map(p => Point { ..p, x: p.x - packet.left, y: p.y - packet.top }))
}

fn check_rectangles(order: Order) {
  table_text = csv_for(order.written())
  rows = read_rows(table_text)
  rectangles = csv.decode<Rectangle>(table_text, ',')
  expect rectangles.size == order.faces()

  cut = margins_at(order.trimmed, order.allowance)
  for at, rectangle in rectangles {
    section = order.sections[rectangle.section_number()]
    sheet = order.sheets[rectangle.section_number()]

    // Once it's folded, the rectangle is just what the knife leaves.
    expect fold_rectangle(rectangle, sheet, section) == Bounds {
      top: cut.top,
      right: cut.left + order.page.x - order.creeps[at / 2],
      bottom: cut.top + order.page.y,
      left: cut.left,
    }

    // It starts in the place where the diagram has its page.
    block_x = (sheet.paper.x - sheet.needs.x) / 2
    block_y = if rectangle.side == "back" and section.is_tumbled {
      sheet.gripper
    } else {
      sheet.paper.y - sheet.gripper - sheet.rows * sheet.place.y
    }

    expect rows[at].column == 1 + (in_units(rectangle.x) - block_x) / sheet.place.x
    expect rows[at].row == 1 + (in_units(rectangle.y) - block_y) / sheet.place.y
  }
}

// A paper that's a thousandth smaller than its section needs, either way, is refused.
fn check_too_little_paper(order: Order) {
  for number, sheet in order.sheets {
    needs = sheet.needs
    for paper in [
      Span { ..needs, x: needs.x - thousandth },
      Span { ..needs, y: needs.y - thousandth },
    ] {
      if paper.x == 0 or paper.y == 0 { continue }

      var smaller = copy order
      smaller.sheets[number].paper = paper
      expect sheets_for(smaller.written()) fails Mistake { message, .. }
        and message.starts_with("section \"s{number}\" needs {needs.written()} mm")
    }
  }
}

// A page that's no wider than the most creep is refused.
fn check_too_narrow_a_page(order: Order) {
  most = order.most_creep()
  if most == 0 { return }

  narrow = Order { ..order, page: Span { ..order.page, x: most } }
  expect sheets_for(narrow.written()) fails Mistake { message, .. }
    and message.starts_with("a creep of {in_mm(most)} mm")
}

// A page's ink, or a blank. `bleeding` has the sides that a bleed moves, as its plate is seen.
data Patch { section: Int, side: Text, finished: Bounds, bleeding: List<Border> }

fn Patch.inked(self, bleed: Int) -> Bounds { grown(@finished, margins_at(@bleeding, bleed)) }

fn sides_that_differ(a: Bounds, b: Bounds) -> List<Border> {
  Border.all.filter(border => match border {
    :top => a.top != b.top
    :right => a.right != b.right
    :bottom => a.bottom != b.bottom
    :left => a.left != b.left
  })
}

fn has_room(patches: [Patch], sheets: [Sheet], bleed: Int) -> Bool {
  inked = patches.map(patch => patch.inked(bleed))
  for at, patch in patches {
    sheet = sheets[patch.section]
    Bounds { top, right, bottom, left } = inked[at]
    if left < 0 or top < 0 or right > sheet.paper.x or bottom > sheet.paper.y - sheet.gripper {
      return false
    }

    for earlier, other in inked[..at] {
      if left >= other.right or right <= other.left or top >= other.bottom or bottom <= other.top {
        continue
      }

      if patches[earlier].section == patch.section and patches[earlier].side == patch.side {
        return false
      }
    }
  }

  true
}

// Returns each row's printed rectangle, once it's checked that the rest is as it is with no bleed.
fn printed_with(order: Order, bleed: Int, without: [Str]) -> List<Rectangle?> {
  lines = csv_for(order.with_bleed(bleed)).lines().map(line => "{line}")
  expect lines.size == without.size
  expect lines[0] == "{without[0]},print_x,print_y,print_width,print_height"
  List.filled_by(lines.size - 1, at => {
    added = lines[at + 1].strip_prefix("{without[at + 1]},") else panic("a bleed changed a row")
    [page, section, side, ..] = without[at + 1].split(',').list() else panic("a row is short")
    [x, y, width, height] = added.split(',').list() else panic("a bleed adds four fields")
    expect (page == "blank") == (added == ",,,")
    if page == "blank" { none } else { Rectangle { section, side, x, y, width, height } }
  })
}

// `bleed` is no wider than the allowance, so there's always room for it.
fn check_bleed(order: Order, bleed: Int) {
  expect sheets_for(order.with_bleed(bleed))
    == sheets_for(order.written()).replace("\nCreep:", "\nBleed: {in_mm(bleed)} mm\nCreep:")

  without = csv_for(order.written())
  printed = printed_with(order, bleed, without.lines())
  var patches = List<Patch>()
  for at, finished in csv.decode<Rectangle>(without, ',') {
    section = finished.section_number()
    var patch = Patch { section, side: finished.side, finished: finished.bounds(), bleeding: [] }
    if printed[at] is some(ink) {
      // Once it's folded, the ink runs past the page by the bleed at just the trimmed edges.
      page = fold_rectangle(finished, order.sheets[section], order.sections[section])
      expect fold_rectangle(ink, order.sheets[section], order.sections[section])
        == grown(page, margins_at(order.trimmed, bleed))

      // It's in the page's own place, and not another that folds to the same spot.
      patch.bleeding = sides_that_differ(ink.bounds(), patch.finished)
      expect ink.bounds() == patch.inked(bleed)
    }

    patches.push(patch)
  }

  if bleed > 0 and not order.trimmed.is_empty() {
    check_widest_bleed(order, patches, bleed, without.lines())
  }
}

// The widest bleed that has room is printed in full, and a thousandth more is refused. The search
// starts from `bleed`, which has room.
fn check_widest_bleed(order: Order, patches: [Patch], bleed: Int, without: [Str]) {
  var widest = bleed, too_wide = 10_000 * millimeter
  while too_wide - widest > thousandth {
    step = min(widest, (too_wide - widest) / thousandth / 2 * thousandth)
    wider = widest + step
    if has_room(patches, order.sheets, wider) { widest = wider } else { too_wide = wider }
  }

  for at, rectangle in printed_with(order, widest, without) {
    if rectangle is some(ink) { expect ink.bounds() == patches[at].inked(widest) }
  }

  expect sheets_for(order.with_bleed(too_wide)) fails Mistake { message, .. }
    and message.starts_with("a bleed of {in_mm(too_wide)} mm")
}

fn check_on_paper(sections: [Section], job: Job) {
  order = choose_order(sections, job) else return

  // The thickest nests need so much allowance that no paper is large enough.
  if order.sheets.any(sheet => max(sheet.paper.x, sheet.paper.y) > 10_000 * millimeter) {
    expect sheets_for(order.written()) fails Mistake { message, .. }
      and message == "a length can be at most 10,000 mm"
    return
  }

  check_knife(order, job)
  check_printed_sheets(order)
  check_rectangles(order)

  pages = order.faces() - job.more_blanks % order.faces()
  bleed = order.allowance - thousandth * job.bleed % max(order.allowance, 1)
  check_bleed(Order { ..order, pages }, bleed)

  check_too_little_paper(order)
  check_too_narrow_a_page(order)
}

test "printed, folded and trimmed, each page is exactly its rectangle" (
  first: (Recipe, Bool),
  more: [(Recipe, Bool)?; 3],
  job: Job,
) {
  set_time_limit(120s)
  chosen = [first] + more.filter_map(choice => choice)
  sections = chosen.map(((recipe, is_tumbled)) => Section { ..recipe.section(), is_tumbled })
  check_on_paper(sections, job)

  // Few of those have creep, since it takes a last fold at the spine, and a spine that isn't
  // trimmed.
  hung = chosen.map(((recipe, is_tumbled)) => Section {
    ..Recipe { ..recipe, ends_at_spine: true }.section(),
    is_tumbled,
  })

  check_on_paper(hung, job.trimming(:right))

  // With the spine trimmed, the knife has to reach those folds.
  check_on_paper(hung, job.trimming(:left))
}

test "each page is exactly its rectangle, with any fractions in any order" (
  undoings: [Undoing; 6],
  is_tumbled: Bool,
  job: Job,
) {
  set_time_limit(120s)
  check_on_paper([Section { ..undone_by(undoings), is_tumbled }], job)

  inner = Section {
    ..undone_by([:fold(:left, 0, true, true)] + undoings[..5]),
    is_tumbled,
    joining: :inside,
  }

  check_on_paper([folio, inner], job.trimming(:right))

  // Inside the folio, these leaves may have no fold at the spine for the knife to reach.
  loose = Section { ..undone_by(undoings[..4]), joining: :inside }
  check_on_paper([folio, loose], job.trimming(:left))
}
