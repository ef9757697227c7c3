// A model of the bindery, which shares no code with the compiler. It prints the diagrams on paper,
// as points in space, folds the paper by rotating those points, and reads the booklet that results.
// It also makes plates from the CSV, which have to be the same as the diagrams.
//
// With a size, it also prints the CSV's rectangles, with and without a bleed, and checks where
// folding takes them.
//
// x grows to the right, y toward the reader and z upward. A page is 4 units wide and 4 high.
import csv
import ./mistakes { Mistake }
import ./output { Row, csv_for, read_diagram, read_rows, sheets_for }

table Border | x: Int | y: Int {
  top        | 2      | 1
  right      | 3      | 2
  bottom     | 2      | 3
  left       | 1      | 2
}

// Ink is put just inside the top of its page. A seam is marked on both of the cells that it joins.
type Mark = ink(Text) | seam(Text)
data Point { x: Int, y: Int, z: Int, mark: Mark }

type Action =
  | bend(border: Border, parts: Int, of: Int, is_over: Bool)
  | turn(is_clockwise: Bool)
  | flip

fn Action.written(self) -> Text {
  match self {
    :bend(border, parts, of, is_over) =>
      "{border.name} {parts}/{of} {if is_over { "over" } else { "under" }}"
    :turn(is_clockwise) => if is_clockwise { "turn clockwise" } else { "turn counterclockwise" }
    :flip => "flip"
  }
}

// Returns the words that tell the bindery to do this.
fn Action.spoken(self) -> Text {
  match self {
    :bend(border, parts, of, is_over) => {
      common = parts.gcd(of)
      share = if 2 * parts == of { "half" } else { "{parts / common}/{of / common}" }
      "fold the {border.name} {share} {if is_over { "over" } else { "under" }}"
    }
    :turn(true) => "turn a quarter clockwise"
    :turn(false) => "turn a quarter counterclockwise"
    :flip => "turn over, like a page"
  }
}

// Returns the steps that are listed above a section's diagrams.
fn read_instructions(output: Str, name: Str) -> List<Text> {
  (_, some(rest)) = output.cut_text("\nSection {name}:") else panic("no section {name}")
  lines = rest.cut_text("\n\n").0.lines()[1..].filter(line => not line.starts_with("  Paper "))
  lines.map(line => "{line.cut_text(". ").1 else line}")
}

// Sets out one side from the CSV, as read_diagram would return it. Every place needs just one row.
fn make_plate(rows: [Row], section: Str, side: Str) -> List<List<Text>> {
  var cells = Map<(Int, Int), Text>(), across = 0, down = 0
  for row in rows {
    if row.section != section or row.side != side { continue }

    expect not cells.has((row.column, row.row)) and row.rotation % 90 == 0
    arrow = ["↑", "→", "↓", "←"][row.rotation / 90]
    cells[(row.column, row.row)] = if row.page == "blank" { "blank" } else { "{row.page} {arrow}" }
    across = max(across, row.column)
    down = max(down, row.row)
  }

  expect cells.size == across * down
  List.filled_by(down, y => List.filled_by(across, x => copy cells[(x + 1, y + 1)]))
}

fn print_side(rows: [List<Text>]) -> List<Point> {
  var points = List<Point>()
  for row, cells in rows {
    for column, cell in cells {
      (label, arrow) = cell.cut(' ')
      (x, y) = match arrow else "↑" {
        "↑" => (2, 1)
        "→" => (3, 2)
        "↓" => (2, 3)
        "←" => (1, 2)
        else => panic("not an arrow")
      }

      points.push(Point { x: 4 * column + x, y: 4 * row + y, z: 1, mark: :ink(label) })
    }
  }

  points
}

// Returns where points that were printed on the back are, once the sheet is front up again.
fn turned_back(points: [Point], width: Int, height: Int, is_tumbled: Bool) -> List<Point> {
  points.map(p => if is_tumbled {
    Point { ..p, y: height - p.y, z: -p.z }
  } else {
    Point { ..p, x: width - p.x, z: -p.z }
  })
}

fn print_sheet(output: Str, name: Str, is_tumbled: Bool) -> List<Point> {
  front = read_diagram(output, "{name} front")
  columns = front[0].size
  back = print_side(read_diagram(output, "{name} back"))
  var points = print_side(front) + turned_back(back, 4 * columns, 4 * front.size, is_tumbled)
  for row in 0..front.size {
    for column in 0..columns {
      x = 4 * column
      y = 4 * row
      for offset in [-1, 1] {
        if column > 0 {
          points.push(Point { x: x + offset, y: y + 2, z: 0, mark: :seam("{name} {x}|{y}") })
        }

        if row > 0 {
          points.push(Point { x: x + 2, y: y + offset, z: 0, mark: :seam("{name} {x}-{y}") })
        }
      }
    }
  }

  points
}

fn lowest(points: [Point], key: fn(Point) -> Int) -> Int {
  points.map(key).min() else panic("no paper")
}

// Returns the smallest and largest x and y that the paper reaches.
fn outline(points: [Point]) -> (Int, Int, Int, Int) {
  (
    lowest(points, p => p.x).floor_div(4) * 4,
    -lowest(points, p => -p.x).floor_div(4) * 4,
    lowest(points, p => p.y).floor_div(4) * 4,
    -lowest(points, p => -p.y).floor_div(4) * 4,
  )
}

fn perform(points: [Point], action: Action) -> List<Point> {
  (left, right, top, bottom) = outline(points)
  match action {
    :flip => points.map(p => Point { ..p, x: -p.x, z: -p.z })
    :turn(true) => points.map(p => Point { ..p, x: -p.y, y: p.x })
    :turn(false) => points.map(p => Point { ..p, x: p.y, y: -p.x })
    :bend(border, parts, of, is_over) => {
      // The flap swings around a hinge that's just clear of the rest of the paper.
      z = if is_over { 1 - lowest(points, p => -p.z) } else { lowest(points, p => p.z) - 1 }
      across = (right - left) * parts / of
      down = (bottom - top) * parts / of
      points.map(p => match border {
        :left if p.x < left + across => Point { ..p, x: 2 * (left + across) - p.x, z: 2 * z - p.z }
        :right if p.x > right - across => Point {
          ..p,
          x: 2 * (right - across) - p.x,
          z: 2 * z - p.z,
        }
        :top if p.y < top + down => Point { ..p, y: 2 * (top + down) - p.y, z: 2 * z - p.z }
        :bottom if p.y > bottom - down => Point {
          ..p,
          y: 2 * (bottom - down) - p.y,
          z: 2 * z - p.z,
        }
        else => p
      })
    }
  }
}

data Leaf { faces: List<Text> = [], seams: List<(Border, Text)> = [] }

// Returns the leaves from the top down. A page that isn't upright says so.
fn read_leaves(points: [Point]) -> List<Leaf> {
  (left, right, top, bottom) = outline(points)
  if right - left != 4 or bottom - top != 4 { panic("the packet isn't the size of a page") }

  var leaves = List<Leaf>()
  for point in points.sorted_by(p => -p.z) {
    border = Border.all.first_where(b => b.x == point.x - left and b.y == point.y - top)
      else panic("a mark has slipped")
    if leaves.last() is not some(last) or last.faces.size == 2 { leaves.push(Leaf {}) }
    edit leaf = leaves[leaves.size - 1]
    match point.mark {
      :ink(label) =>
        leaf.faces.push(if border == :top or label == "blank" { label } else { "{label} askew" })
      :seam(name) => leaf.seams.push((border, name))
    }
  }

  leaves
}

// Every leaf hangs from the spine, and the spine's folds, and no others, cross the middle.
fn has_center(leaves: [Leaf]) -> Bool {
  later = leaves[leaves.size / 2..].flat_map(leaf => leaf.seams)
  is_hung(leaves)
    and leaves[..leaves.size / 2].all(
      leaf => leaf.seams.all(seam => later.has(seam) == (seam.0 == :left))
    )
}

fn is_hung(leaves: [Leaf]) -> Bool { leaves.all(leaf => leaf.seams.any(seam => seam.0 == :left)) }

// Is true if, going through the booklet, one spine fold ends before another begins.
fn has_folds_side_by_side(leaves: [Leaf]) -> Bool {
  var begun = Set<Text>(), has_one_ended = false
  for (border, name) in leaves.flat_map(leaf => leaf.seams) {
    if border != :left { continue }

    if begun.has(name) { has_one_ended = true } else if has_one_ended { return true }
    begun.add(name)
  }

  false
}

// Ways to fold that always end on a page's boundary. Each Bool is true for over.
type Move =
  | half(Border, Bool)
  | thirds(Border, Bool, is_overhang: Bool, Bool, is_same_edge: Bool)
  | rolled(Border, Bool, Bool, Bool, is_same_edge: Bool)
  | turn(Bool)
  | flip

fn Border.or_opposite(self, is_same: Bool) -> Border {
  if is_same { self } else { Border.all[(Int(self) + 2) % 4] }
}

fn Move.actions(self) -> List<Action> {
  match self {
    :half(border, way) => [:bend(border, 1, 2, way)]
    :thirds(border, first, is_overhang, second, is_same_edge) => [
      :bend(border, 1 + Int(is_overhang), 3, first),
      :bend(border.or_opposite(is_same_edge), 1, 2, second),
    ]
    :rolled(border, first, second, third, is_same_edge) => [
      :bend(border, 1, 4, first),
      :bend(border, 1, 3, second),
      :bend(border.or_opposite(is_same_edge), 1, 2, third),
    ]
    :turn(is_clockwise) => [:turn(is_clockwise)]
    :flip => [:flip]
  }
}

// Where a section goes, compared with all those before it.
type Joining = around | inside | before | after

data Section { actions: List<Action>, joining: Joining, is_tumbled: Bool = false }

// A section that's folded in one of the usual ways.
data Recipe { moves: [Move?; 3], ends_at_spine: Bool, joining: Joining }

fn Recipe.section(self) -> Section {
  var actions = @moves.filter_map(move => move).flat_map(move => move.actions())
  if @ends_at_spine { actions.push(:bend(:left, 1, 2, true)) }
  Section { actions, joining: @joining }
}

// A step in opening out a folded sheet. Opening a fold adds from one page to the whole width.
type Undoing = fold(Border, extra: u8, is_flap_wider: Bool, is_over: Bool) | turn(Bool) | flip

// Returns the actions that these undo. Any way to fold a sheet down to a page can be had like this.
fn undone_by(undoings: [Undoing]) -> Section {
  var actions = List<Action>(), columns = 1, rows = 1
  for undoing in undoings {
    match undoing {
      :fold(border, extra, is_flap_wider, is_over) => {
        edit size = if border is :left | :right { columns } else { rows }
        narrower = size - extra % size
        flap = if is_flap_wider { size } else { narrower }
        actions.push(:bend(border, flap, size + narrower, is_over))
        size += narrower
      }
      :turn(is_clockwise) => {
        actions.push(:turn(is_clockwise))
        swap(edit columns, edit rows)
      }
      :flip => actions.push(:flip)
    }
  }

  Section { actions: actions.reversed(), joining: :after }
}

// Only a paper can tumble, so if any section does, they all get a paper with room to spare.
fn definitions(sections: [Section]) -> Text {
  if not sections.any(section => section.is_tumbled) { return sections_on(sections, none) }

  "size 1 x 1 allowance 1\n" + sections_on(sections, List.filled(sections.size, "3072 x 3072"))
}

fn sections_on(sections: [Section], papers: List<Text>?) -> Text {
  var text = ""
  for number, section in sections {
    steps = section.actions.map(action => action.written()).join(", ")
    text.add("fold f{number} = {if steps.is_empty() { "flat" } else { steps }}\n")
    if papers is some(given) {
      text.add(
        "paper p{number} = {given[number]}{if section.is_tumbled { ", tumble" } else { "" }}\n"
      )
    }

    text.add("section s{number} = f{number}{if papers is none { "" } else { " on p{number}" }}\n")
  }

  text
}

fn bind_statement(sections: [Section]) -> Text {
  var text = "s0"
  for number in 1..sections.size {
    text = match sections[number].joining {
      :around => "nest(s{number}, {text})"
      :inside => "nest({text}, s{number})"
      :before => "stack(s{number}, {text})"
      :after => "stack({text}, s{number})"
    }
  }

  "bind {text}\n"
}

// Returns none if a section has to go inside something that has no center.
fn make_booklet(output: Str, sections: [Section]) -> List<Leaf>? {
  var booklet = List<Leaf>()
  for number, section in sections {
    var points = print_sheet(output, "s{number}", section.is_tumbled)
    for action in section.actions { points = perform(points, action) }
    leaves = read_leaves(points)
    booklet = match if number == 0 { Joining.after } else { section.joining } {
      :around => try insert(leaves, booklet)
      :inside => try insert(booklet, leaves)
      :before => leaves + booklet
      :after => booklet + leaves
    }
  }

  booklet
}

fn insert(outer: [Leaf], inner: [Leaf]) -> List<Leaf>? {
  if not has_center(outer) { return none }
  outer[..outer.size / 2] + inner + outer[outer.size / 2..]
}

const trim_all = "trim top, right, bottom, left\n"

fn names_of(sections: [Section]) -> List<Text> {
  List.filled_by(sections.size, number => "s{number}")
}

// A trial run, with the sections in a plain stack, shows how much paper there is.
fn trial_run(sections: [Section]) -> Text {
  sheets_for(
    "pages 1\n{definitions(sections)}bind stack({names_of(sections).join(", ")})\n{trim_all}"
  )
}

// Returns the steps and diagrams. The paper that's needed depends on the trimming, so it's left
// out.
fn sheets_in(output: Str) -> Text {
  (_, some(rest)) = output.cut_text("\nSection") else panic("no sections")
  rest.lines().filter(line => not line.starts_with("  Paper ")).join("\n")
}

fn check(sections: [Section], blanks: Int) {
  names = names_of(sections)
  trial = trial_run(sections)
  described = definitions(sections) + bind_statement(sections)
  dummy = make_booklet(trial, sections) else {
    expect sheets_for("pages 1\n{described}{trim_all}") fails Mistake { message, .. }
      and message.starts_with("nothing can be nested")
    return
  }

  faces = 2 * dummy.size
  pages = faces - blanks % faces
  untrimmed = "pages {pages}\n{described}"
  output = sheets_for(untrimmed + trim_all)
  booklet = make_booklet(output, sections) else panic("the same sections nested before")
  expect booklet.flat_map(leaf => leaf.faces)
    == List.filled_by(faces, at => if at < pages { "{at + 1}" } else { "blank" })

  rows = read_rows(csv_for(untrimmed + trim_all))
  expect rows.map(row => row.page) == booklet.flat_map(leaf => leaf.faces)
  for number, name in names {
    expect read_instructions(output, name)
      == sections[number].actions.map(action => action.spoken())
    for side in ["front", "back"] {
      expect make_plate(rows, name, side) == read_diagram(output, "{name} {side}")
    }
  }

  for choice in 0..16 {
    trimmed = Border.all.filter(border => ((choice >> Int(border)) & 1) == 1)
    opens = booklet.all(leaf => leaf.seams.all(seam => seam.0 == :left or trimmed.has(seam.0)))
    text = untrimmed + trimmed.map(border => "trim {border.name}\n").join("")
    printed = sheets_for(text) catch _ { "" }
    if opens and (trimmed.has(:left) or is_hung(booklet)) {
      expect sheets_in(printed) == sheets_in(output)

      // Whatever is said of the spine is true of the paper.
      is_cut = trimmed.has(:left)
      is_side_by_side = has_folds_side_by_side(booklet)
      expect printed.contains("can be stapled") == (has_center(booklet) and not is_cut)
      expect printed.contains("has to be glued") == is_cut
      expect printed.contains("has folds side by side") == (is_side_by_side and not is_cut)
      expect printed.contains("can't be opened there")
        == (not is_cut and not is_side_by_side and not has_center(booklet))
    } else {
      expect printed == ""
    }
  }
}

test "folding the printed sheets gives the booklet" (
  first: Recipe,
  more: [Recipe?; 3],
  blanks: u8,
) {
  check(([first] + more.filter_map(recipe => recipe)).map(recipe => recipe.section()), blanks)
}

test "folding the printed sheets gives the booklet, whichever of them are tumbled" (
  first: Recipe,
  more: [(Recipe, Bool)?; 3],
  blanks: u8,
) {
  chosen = [(first, true)] + more.filter_map(choice => choice)
  check(chosen.map(((recipe, is_tumbled)) => Section { ..recipe.section(), is_tumbled }), blanks)
}

const folio = Section { actions: [:bend(:left, 1, 2, true)], joining: :inside }

test "any fractions in any order, alone and around a folio" (undoings: [Undoing; 7], blanks: u8) {
  set_time_limit(120s)
  for count in 1..=undoings.size { check([undone_by(undoings[..count])], blanks) }
  check([undone_by([:fold(:left, 0, true, true)] + undoings[..5]), folio], blanks)
}

test "the largest sheets" {
  set_time_limit(120s)
  borders = each<[Border; 2]>([:left, :top], [:right, :left], [:bottom, :top])
  check([undone_by(List.filled_by(10, at => :fold(borders[at % 2], 0, true, at % 3 == 0)))], 3)
}

test "every section of up to three plain steps, around a folio" {
  set_time_limit(120s)
  var moves: List<Move?> = [none, :flip, :turn(true), :turn(false)]
  for border in Border.all { moves.extend([:half(border, true), :half(border, false)]) }

  for a in moves {
    for b in moves {
      for c in moves {
        section = Recipe { moves: [a, b, c], ends_at_spine: false, joining: :after }.section()
        check([section], 0)
        check([section, folio], 1)
      }
    }
  }
}

test "every roll fold, alone and inside a folio" {
  set_time_limit(120s)
  either = [true, false]
  move = Move.rolled(each(Border.all), each(either), each(either), each(either), each(either))
  section = Section { actions: move.actions(), joining: :after }
  check([section], 0)
  check([folio, Section { ..section, joining: :inside }], 0)
}

// On real paper, a millimeter is this many units. So every length is a multiple of 4, and `outline`
// is exact.
const millimeter: Int = 40_000
const thousandth: Int = millimeter / 1000

fn in_mm(units: Int) -> Text {
  var digits = (units % millimeter / 4).zero_pad(4)
  while digits.ends_with("0") { _ = digits.pop() }
  "{units / millimeter}{if digits.is_empty() { "" } else { "." }}{digits}"
}

fn in_units(text: Str) -> Int {
  (whole, fraction) = text.cut('.')
  units = 4 * ("{whole}{(fraction else "").pad_end(4, '0')}".to_int() else panic("not a length"))
  expect in_mm(units) == text
  units
}

data Span { x: Int, y: Int }

fn Span.written(self) -> Text { "{in_mm(@x)} x {in_mm(@y)}" }

// These are in thousandths of a millimeter. The spare is what a paper has beyond what's needed.
data Supply { spare_x: u16, spare_y: u16, gripper: u16, thickness: u8 }

data Job {
  extra_width: u8,
  extra_height: u16,
  extra_allowance: u8,
  bleed: u8,
  more_blanks: u8,
  trims: [Bool; 4],
  supplies: [Supply; 4],
}

// A sheet of paper, and the block of places that's cut out of it.
data Sheet { columns: Int, rows: Int, place: Span, needs: Span, paper: Span, gripper: Int }

data Rectangle { section: Text, side: Text, x: Text, y: Text, width: Text, height: Text }

Rectangle is csv.Csv

// Returns, for each leaf, the thickness of every spine fold that has both ends of its own inside.
fn depths_in(booklet: [Leaf], supplies: [Supply]) -> List<Int> {
  var folds = Map<Text, List<Int>>()
  for at, leaf in booklet {
    for (border, name) in leaf.seams {
      if border == :left { folds.get_or_insert(name, []).push(at) }
    }
  }

  var depths = List.filled(booklet.size, 0)
  for _, inner in folds {
    for name, outer in folds {
      if not (outer[0] < inner[0] and inner[1] < outer[1]) { continue }

      number = name.cut(' ').0[1..].to_int() else panic("a seam doesn't name its section")
      for at in inner { depths[at] += thousandth * supplies[number].thickness }
    }
  }

  depths
}

// A fold that the knife has to get past.
data Fold { border: Border, section: Text, depth: Int }

fn folds_to_cut(booklet: [Leaf], depths: [Int], trimmed: [Border]) -> List<Fold> {
  var folds = List<Fold>()
  for at, leaf in booklet {
    for (border, name) in leaf.seams {
      depth = if border == :left { depths[at] } else { 0 }
      if trimmed.has(border) { folds.push(Fold { border, section: name.cut(' ').0, depth }) }
    }
  }

  folds
}

// `text` is a plan with no allowance, and with room for one that gets past all these folds.
fn check_knife(text: Str, folds: [Fold], job: Job) {
  deepest = folds.map(fold => fold.depth).max() else return
  _ = sheets_for("{text}allowance {in_mm(deepest + thousandth)}")

  complaints = folds.filter(fold => fold.depth == deepest).map(fold => {
    "the knife misses a fold at the {fold.border.name} of section \"{fold.section}\"; "
      + "the allowance must be more than {in_mm(deepest)} mm"
  })

  for allowance in [deepest, max(deepest - thousandth * job.extra_allowance, 0)] {
    expect sheets_for("{text}allowance {in_mm(allowance)}") fails Mistake { message, .. }
      and complaints.has(message)
  }
}

// Prints a rectangle, cuts out the block and folds it. Returns the rectangle's left, right, top and
// bottom, from the top left of the folded section.
fn fold_rectangle(rectangle: Rectangle, sheet: Sheet, section: Section) -> (Int, Int, Int, Int) {
  (x, y) = (in_units(rectangle.x), in_units(rectangle.y))
  (right, bottom) = (x + in_units(rectangle.width), y + in_units(rectangle.height))
  expect 0 <= x < right <= sheet.paper.x and 0 <= y < bottom <= sheet.paper.y - sheet.gripper

  var points: List<Point> = [
    Point { x, y, z: 1, mark: :ink("") },
    Point { x: right, y: bottom, z: 1, mark: :ink("") },
  ]
  if rectangle.side == "back" {
    points = turned_back(points, sheet.paper.x, sheet.paper.y, section.is_tumbled)
  }

  // Every line between places gets a point, so that the packet's outline is always marked.
  block_x = (sheet.paper.x - sheet.columns * sheet.place.x) / 2
  block_y = sheet.paper.y - sheet.gripper - sheet.rows * sheet.place.y
  for line in 0..=max(sheet.columns, sheet.rows) {
    points.push(Point {
      x: block_x + min(line, sheet.columns) * sheet.place.x,
      y: block_y + min(line, sheet.rows) * sheet.place.y,
      z: 0,
      mark: :seam(""),
    })
  }

  for action in section.actions { points = perform(points, action) }
  (packet_left, _, packet_top, _) = outline(points[2..])
  outline(points[..2].map(p => Point { ..p, x: p.x - packet_left, y: p.y - packet_top }))
}

fn check_on_paper(sections: [Section], job: Job) {
  trial = trial_run(sections)
  dummy = make_booklet(trial, sections) else return

  // The job's edges are trimmed, and so is any other that has to be.
  trimmed = Border.all.filter(
    border => job.trims[Int(border)] or match border {
      :left => not is_hung(dummy)
      else => dummy.any(leaf => leaf.seams.any(seam => seam.0 == border))
    }
  )

  // The allowance is enough to get past every fold there, and may be 0 if there's none.
  depths = depths_in(dummy, job.supplies)
  folds = folds_to_cut(dummy, depths, trimmed)
  least = folds.map(fold => fold.depth + thousandth).max() else 0
  allowance = least + thousandth * job.extra_allowance
  cut = Border.all.map(border => if trimmed.has(border) { allowance } else { 0 })
  [cut_top, cut_right, cut_bottom, cut_left] = cut else panic("a page has four borders")

  has_creep = trimmed.has(:right) and not trimmed.has(:left)
  creeps = if has_creep { depths } else { List.filled(dummy.size, 0) }
  most = creeps.max() else panic("no leaves")
  page = Span {
    x: most + thousandth * (1 + 17 * Int(job.extra_width)),
    y: thousandth * (2 + Int(job.extra_height)),
  }

  sheets = List.filled_by(sections.size, number => {
    front = read_diagram(trial, "s{number} front")
    var place = Span { x: cut_left + page.x + cut_right, y: cut_top + page.y + cut_bottom }
    for action in sections[number].actions {
      if action is :turn(_) { place = Span { x: place.y, y: place.x } }
    }

    supply = job.supplies[number]
    gripper = thousandth * supply.gripper
    strips = if sections[number].is_tumbled { 2 * gripper } else { gripper }
    needs = Span { x: front[0].size * place.x, y: front.size * place.y + strips }
    paper = Span {
      x: needs.x + thousandth * supply.spare_x,
      y: needs.y + thousandth * supply.spare_y,
    }

    Sheet { columns: front[0].size, rows: front.size, place, needs, paper, gripper }
  })

  faces = 2 * dummy.size
  bound = "pages {faces - 1}\n{bind_statement(sections)}"
    + trimmed.map(border => "trim {border.name}\n").join("")
  rest = "{bound}allowance {in_mm(allowance)}\n"
  sized = "size {page.written()}\n" + on_sheets(sections, sheets, job)
  text = sized + rest

  // The thickest nests need so much allowance that no paper is large enough.
  if sheets.any(sheet => max(sheet.paper.x, sheet.paper.y) > 10_000 * millimeter) {
    expect sheets_for(text) fails Mistake { message, .. }
      and message == "a length can be at most 10,000 mm"
    return
  }

  check_knife(sized + bound, folds, job)

  output = sheets_for(text)
  booklet = make_booklet(output, sections) else panic("the same sections nested before")
  expect booklet.flat_map(leaf => leaf.faces)
    == List.filled_by(faces, at => if at < faces - 1 { "{at + 1}" } else { "blank" })
  creep = if most == 0 { "none" } else { "up to {in_mm(most)} mm" }
  expect output.contains("\nSize: {page.written()} mm\nCreep: {creep}\n")
  for number, sheet in sheets {
    expect output.contains(
      "  Paper p{number}: needs {sheet.needs.written()} of {sheet.paper.written()} mm\n"
    )
  }

  table_text = csv_for(text)
  rows = read_rows(table_text)
  rectangles = csv.decode<Rectangle>(table_text, ',')
  expect rectangles.size == faces
  for at, rectangle in rectangles {
    number = rectangle.section[1..].to_int() else panic("not a section")
    sheet = sheets[number]

    // Once it's folded, the rectangle is just what the knife leaves.
    expect fold_rectangle(rectangle, sheet, sections[number])
      == (cut_left, cut_left + page.x - creeps[at / 2], cut_top, cut_top + page.y)

    // It starts in the place where the diagram has its page.
    is_tumbled_back = rectangle.side == "back" and sections[number].is_tumbled
    block_x = (sheet.paper.x - sheet.needs.x) / 2
    block_y = if is_tumbled_back {
      sheet.gripper
    } else {
      sheet.paper.y - sheet.gripper - sheet.rows * sheet.place.y
    }

    expect rows[at].column == 1 + (in_units(rectangle.x) - block_x) / sheet.place.x
    expect rows[at].row == 1 + (in_units(rectangle.y) - block_y) / sheet.place.y
  }

  pages = faces - job.more_blanks % faces
  check_bleed(
    text.replace("pages {faces - 1}\n", "pages {pages}\n"),
    sections,
    sheets,
    trimmed,
    allowance - thousandth * job.bleed % max(allowance, 1),
  )

  // A thousandth less than is needed, of a paper or of the page's width, is refused.
  for number, sheet in sheets {
    needs = sheet.needs
    for paper in [
      Span { ..needs, x: needs.x - thousandth },
      Span { ..needs, y: needs.y - thousandth },
    ] {
      if paper.x == 0 or paper.y == 0 { continue }

      var smaller = copy sheets
      smaller[number].paper = paper
      expect sheets_for(
        "size {page.written()}\n" + on_sheets(sections, smaller, job) + rest
      ) fails Mistake { message, .. }
        and message.starts_with("section \"s{number}\" needs {needs.written()} mm")
    }
  }

  if most > 0 {
    narrow = Span { ..page, x: most }
    expect sheets_for(
      "size {narrow.written()}\n" + on_sheets(sections, sheets, job) + rest
    ) fails Mistake { message, .. } and message.starts_with("a creep of {in_mm(most)} mm")
  }
}

// A page's ink, or a blank. Both lists go left, right, top and bottom, as its side is seen.
data Patch { section: Int, side: Text, finished: List<Int>, growth: List<Int> }

fn Patch.edges(self, bleed: Int) -> List<Int> {
  List.filled_by(4, at => @finished[at] + bleed * @growth[at])
}

fn Rectangle.edges(self) -> List<Int> {
  (x, y) = (in_units(@x), in_units(@y))
  [x, x + in_units(@width), y, y + in_units(@height)]
}

fn has_room(patches: [Patch], sheets: [Sheet], bleed: Int) -> Bool {
  inked = patches.map(patch => patch.edges(bleed))
  for at, patch in patches {
    sheet = sheets[patch.section]
    [left, right, top, bottom] = inked[at] else panic("a rectangle has four edges")
    if left < 0 or top < 0 or right > sheet.paper.x or bottom > sheet.paper.y - sheet.gripper {
      return false
    }

    for earlier, other in inked[..at] {
      if left >= other[1] or right <= other[0] or top >= other[3] or bottom <= other[2] { continue }
      if patches[earlier].section == patch.section and patches[earlier].side == patch.side {
        return false
      }
    }
  }

  true
}

// Returns each row's printed rectangle, once it's checked that the rest is as it is with no bleed.
fn printed_with(text: Str, bleed: Int, without: [Str]) -> List<Rectangle?> {
  lines = csv_for("{text}bleed {in_mm(bleed)}").lines().map(line => "{line}")
  expect lines.size == without.size
  expect lines[0] == "{without[0]},print_x,print_y,print_width,print_height"
  List.filled_by(lines.size - 1, at => {
    added = lines[at + 1].strip_prefix("{without[at + 1]},") else panic("a bleed changed a row")
    [page, section, side, ..] = without[at + 1].split(',').list() else panic("a row is short")
    [x, y, width, height] = added.split(',').list() else panic("a bleed adds four fields")
    expect (page == "blank") == (added == ",,,")
    if page == "blank" { none } else { Rectangle { section, side, x, y, width, height } }
  })
}

// `text` is a plan that's accepted, and has no bleed. `bleed` is no wider than its allowance.
fn check_bleed(text: Str, sections: [Section], sheets: [Sheet], trimmed: [Border], bleed: Int) {
  without = csv_for(text)

  // There's always room for a bleed that's no wider than the allowance.
  expect sheets_for("{text}bleed {in_mm(bleed)}")
    == sheets_for(text).replace("\nCreep:", "\nBleed: {in_mm(bleed)} mm\nCreep:")

  printed = printed_with(text, bleed, without.lines())
  past = Border.all.map(border => if trimmed.has(border) { bleed } else { 0 })
  var patches = List<Patch>()
  for at, finished in csv.decode<Rectangle>(without, ',') {
    section = finished.section[1..].to_int() else panic("not a section")
    edges = finished.edges()
    var growth = List.filled(4, 0)
    if printed[at] is some(ink) {
      // Once it's folded, the ink runs past the page by the bleed at just the trimmed edges.
      (left, right, top, bottom) = fold_rectangle(finished, sheets[section], sections[section])
      expect fold_rectangle(ink, sheets[section], sections[section])
        == (left - past[3], right + past[1], top - past[0], bottom + past[2])

      // It's in the page's own place, and not another that folds to the same spot.
      inked = ink.edges()
      growth = List.filled_by(4, edge => (inked[edge] - edges[edge]).sign())
      expect inked == List.filled_by(4, edge => edges[edge] + bleed * growth[edge])
    }

    patches.push(Patch { section, side: finished.side, finished: edges, growth })
  }

  if bleed == 0 or trimmed.is_empty() { return }

  // The widest bleed that has room is printed in full, and a thousandth more is refused.
  var widest = bleed, too_wide = 10_000 * millimeter
  while too_wide - widest > thousandth {
    step = min(widest, (too_wide - widest) / thousandth / 2 * thousandth)
    if has_room(patches, sheets, widest + step) { widest += step } else { too_wide = widest + step }
  }

  for at, rectangle in printed_with(text, widest, without.lines()) {
    if rectangle is some(ink) { expect ink.edges() == patches[at].edges(widest) }
  }

  expect sheets_for("{text}bleed {in_mm(too_wide)}") fails Mistake { message, .. }
    and message.starts_with("a bleed of {in_mm(too_wide)} mm")
}

fn on_sheets(sections: [Section], sheets: [Sheet], job: Job) -> Text {
  sections_on(sections, List.filled_by(sheets.size, number => {
    thickness = in_mm(thousandth * job.supplies[number].thickness)
    "{sheets[number].paper.written()}, thickness {thickness}, gripper {in_mm(sheets[number].gripper)}"
  }))
}

test "printed, folded and trimmed, each page is exactly its rectangle" (
  first: (Recipe, Bool),
  more: [(Recipe, Bool)?; 3],
  job: Job,
) {
  set_time_limit(120s)
  chosen = [first] + more.filter_map(choice => choice)
  sections = chosen.map(((recipe, is_tumbled)) => Section { ..recipe.section(), is_tumbled })
  check_on_paper(sections, job)

  // Few of those have creep, since it takes a last fold at the spine, and a spine that isn't
  // trimmed.
  hung = chosen.map(((recipe, is_tumbled)) => Section {
    ..Recipe { ..recipe, ends_at_spine: true }.section(),
    is_tumbled,
  })

  check_on_paper(hung, Job { ..job, trims: [false, true, false, false] })

  // With the spine trimmed, the knife has to reach those folds.
  check_on_paper(hung, Job { ..job, trims: [false, false, false, true] })
}

test "each page is exactly its rectangle, with any fractions in any order" (
  undoings: [Undoing; 6],
  is_tumbled: Bool,
  job: Job,
) {
  set_time_limit(120s)
  check_on_paper([Section { ..undone_by(undoings), is_tumbled }], job)

  inner = Section {
    ..undone_by([:fold(:left, 0, true, true)] + undoings[..5]),
    is_tumbled,
    joining: :inside,
  }

  check_on_paper([folio, inner], Job { ..job, trims: [false, true, false, false] })

  // Inside the folio, these leaves may have no fold at the spine for the knife to reach.
  loose = Section { ..undone_by(undoings[..4]), joining: :inside }
  check_on_paper([folio, loose], Job { ..job, trims: [false, false, false, true] })
}
