// A model of the bindery, which shares no code with the compiler. It prints the diagrams on paper,
// as points in space, folds the paper by rotating those points, and reads the booklet that results.
// It also makes plates from the CSV, which have to be the same as the diagrams.
//
// pressroom.tests takes the same model on to real paper.
//
// x grows to the right, y toward the reader and z upward. A page is 4 units wide and 4 high.
import ./mistakes { Mistake }
import ./output { Row, csv_for, read_diagram, read_rows, sheets_for }

pub table Border | x: Int | y: Int {
  top            | 2      | 1
  right          | 3      | 2
  bottom         | 2      | 3
  left           | 1      | 2
}

// Ink is put just inside the top of its page. A seam is marked on both of the cells that it joins.
pub type Mark = ink(Text) | seam(Text)
pub data Point { x: Int, y: Int, z: Int, mark: Mark }

pub type Action =
  | bend(border: Border, parts: Int, of: Int, is_over: Bool)
  | turn(is_clockwise: Bool)
  | flip

fn Action.written(self) -> Text {
  match self {
    :bend(border, parts, of, is_over) =>
      "{border.name} {parts}/{of} {if is_over { "over" } else { "under" }}"
    :turn(is_clockwise) => if is_clockwise { "turn clockwise" } else { "turn counterclockwise" }
    :flip => "flip"
  }
}

// Returns the words that tell the bindery to do this.
fn Action.spoken(self) -> Text {
  match self {
    :bend(border, parts, of, is_over) => {
      common = parts.gcd(of)
      share = if 2 * parts == of { "half" } else { "{parts / common}/{of / common}" }
      "fold the {border.name} {share} {if is_over { "over" } else { "under" }}"
    }
    :turn(true) => "turn a quarter clockwise"
    :turn(false) => "turn a quarter counterclockwise"
    :flip => "turn over, like a page"
  }
}

// Returns the steps that are listed above a section's diagrams.
fn read_instructions(output: Str, name: Str) -> List<Text> {
  (_, some(rest)) = output.cut_text("\nSection {name}:") else panic("no section {name}")
  lines = rest.cut_text("\n\n").0.lines()[1..].filter(line => not line.starts_with("  Paper "))
  lines.map(line => "{line.cut_text(". ").1 else line}")
}

// Sets out one side from the CSV, as read_diagram would return it. Every place needs just one row.
fn make_plate(rows: [Row], section: Str, side: Str) -> List<List<Text>> {
  var cells = Map<(Int, Int), Text>(), across = 0, down = 0
  for row in rows {
    if row.section != section or row.side != side { continue }

    expect not cells.has((row.column, row.row)) and row.rotation % 90 == 0
    arrow = ["↑", "→", "↓", "←"][row.rotation / 90]
    cells[(row.column, row.row)] = if row.page == "blank" { "blank" } else { "{row.page} {arrow}" }
    across = max(across, row.column)
    down = max(down, row.row)
  }

  expect cells.size == across * down
  List.filled_by(down, y => List.filled_by(across, x => copy cells[(x + 1, y + 1)]))
}

fn print_side(rows: [List<Text>]) -> List<Point> {
  var points = List<Point>()
  for row, cells in rows {
    for column, cell in cells {
      (label, arrow) = cell.cut(' ')
      (x, y) = match arrow else "↑" {
        "↑" => (2, 1)
        "→" => (3, 2)
        "↓" => (2, 3)
        "←" => (1, 2)
        else => panic("not an arrow")
      }

      points.push(Point { x: 4 * column + x, y: 4 * row + y, z: 1, mark: :ink(label) })
    }
  }

  points
}

// Returns where points that were printed on the back are, once the sheet is front up again.
pub fn turned_back(points: [Point], width: Int, height: Int, is_tumbled: Bool) -> List<Point> {
  points.map(p => if is_tumbled {
    Point { ..p, y: height - p.y, z: -p.z }
  } else {
    Point { ..p, x: width - p.x, z: -p.z }
  })
}

fn print_sheet(output: Str, name: Str, is_tumbled: Bool) -> List<Point> {
  front = read_diagram(output, "{name} front")
  columns = front[0].size
  back = print_side(read_diagram(output, "{name} back"))
  var points = print_side(front) + turned_back(back, 4 * columns, 4 * front.size, is_tumbled)
  for row in 0..front.size {
    for column in 0..columns {
      x = 4 * column
      y = 4 * row
      for offset in [-1, 1] {
        if column > 0 {
          points.push(Point { x: x + offset, y: y + 2, z: 0, mark: :seam("{name} {x}|{y}") })
        }

        if row > 0 {
          points.push(Point { x: x + 2, y: y + offset, z: 0, mark: :seam("{name} {x}-{y}") })
        }
      }
    }
  }

  points
}

fn lowest(points: [Point], key: fn(Point) -> Int) -> Int {
  points.map(key).min() else panic("no paper")
}

// A rectangle, by where each of its sides is.
pub data Bounds { top: Int, right: Int, bottom: Int, left: Int }

// Returns how far the paper reaches.
pub fn outline(points: [Point]) -> Bounds {
  Bounds {
    top: lowest(points, p => p.y).floor_div(4) * 4,
    right: -lowest(points, p => -p.x).floor_div(4) * 4,
    bottom: -lowest(points, p => -p.y).floor_div(4) * 4,
    left: lowest(points, p => p.x).floor_div(4) * 4,
  }
}

pub fn perform(points: [Point], action: Action) -> List<Point> {
  Bounds { top, right, bottom, left } = outline(points)
  match action {
    :flip => points.map(p => Point { ..p, x: -p.x, z: -p.z })
    :turn(true) => points.map(p => Point { ..p, x: -p.y, y: p.x })
    :turn(false) => points.map(p => Point { ..p, x: p.y, y: -p.x })
    :bend(border, parts, of, is_over) => {
      // The flap swings around a hinge that's just clear of the rest of the paper.
      z = if is_over { 1 - lowest(points, p => -p.z) } else { lowest(points, p => p.z) - 1 }
      across = (right - left) * parts / of
      down = (bottom - top) * parts / of
      points.map(p => match border {
        :left if p.x < left + across => Point { ..p, x: 2 * (left + across) - p.x, z: 2 * z - p.z }
        :right if p.x > right - across => Point {
          ..p,
          x: 2 * (right - across) - p.x,
          z: 2 * z - p.z,
        }
        :top if p.y < top + down => Point { ..p, y: 2 * (top + down) - p.y, z: 2 * z - p.z }
        :bottom if p.y > bottom - down => Point {
          ..p,
          y: 2 * (bottom - down) - p.y,
          z: 2 * z - p.z,
        }
        else => p
      })
    }
  }
}

pub data Leaf { faces: List<Text> = [], seams: List<(Border, Text)> = [] }

// Returns the leaves from the top down. A page that isn't upright says so.
fn read_leaves(points: [Point]) -> List<Leaf> {
  Bounds { top, right, bottom, left } = outline(points)
  if right - left != 4 or bottom - top != 4 { panic("the packet isn't the size of a page") }

  var leaves = List<Leaf>()
  for point in points.sorted_by(p => -p.z) {
    border = Border.all.first_where(b => b.x == point.x - left and b.y == point.y - top)
      else panic("a mark has slipped")
    if leaves.last() is not some(last) or last.faces.size == 2 { leaves.push(Leaf {}) }
    edit leaf = leaves[leaves.size - 1]
    match point.mark {
      :ink(label) =>
        leaf.faces.push(if border == :top or label == "blank" { label } else { "{label} askew" })
      :seam(name) => leaf.seams.push((border, name))
    }
  }

  leaves
}

// Every leaf hangs from the spine, and the spine's folds, and no others, cross the middle.
fn has_center(leaves: [Leaf]) -> Bool {
  later = leaves[leaves.size / 2..].flat_map(leaf => leaf.seams)
  is_hung(leaves)
    and leaves[..leaves.size / 2].all(
      leaf => leaf.seams.all(seam => later.has(seam) == (seam.0 == :left))
    )
}

pub fn is_hung(leaves: [Leaf]) -> Bool {
  leaves.all(leaf => leaf.seams.any(seam => seam.0 == :left))
}

// Is true if, going through the booklet, one spine fold ends before another begins.
fn has_folds_side_by_side(leaves: [Leaf]) -> Bool {
  var begun = Set<Text>(), has_one_ended = false
  for (border, name) in leaves.flat_map(leaf => leaf.seams) {
    if border != :left { continue }

    if begun.has(name) { has_one_ended = true } else if has_one_ended { return true }
    begun.add(name)
  }

  false
}

// Ways to fold that always end on a page's boundary. Each Bool is true for over.
pub type Move =
  | half(Border, Bool)
  | thirds(Border, Bool, is_overhang: Bool, Bool, is_same_edge: Bool)
  | rolled(Border, Bool, Bool, Bool, is_same_edge: Bool)
  | turn(Bool)
  | flip

fn Border.or_opposite(self, is_same: Bool) -> Border {
  if is_same { self } else { Border.all[(Int(self) + 2) % 4] }
}

fn Move.actions(self) -> List<Action> {
  match self {
    :half(border, way) => [:bend(border, 1, 2, way)]
    :thirds(border, first, is_overhang, second, is_same_edge) => [
      :bend(border, 1 + Int(is_overhang), 3, first),
      :bend(border.or_opposite(is_same_edge), 1, 2, second),
    ]
    :rolled(border, first, second, third, is_same_edge) => [
      :bend(border, 1, 4, first),
      :bend(border, 1, 3, second),
      :bend(border.or_opposite(is_same_edge), 1, 2, third),
    ]
    :turn(is_clockwise) => [:turn(is_clockwise)]
    :flip => [:flip]
  }
}

// Where a section goes, compared with all those before it.
pub type Joining = around | inside | before | after

pub data Section { actions: List<Action>, joining: Joining, is_tumbled: Bool = false }

// A section that's folded in one of the usual ways.
pub data Recipe { moves: [Move?; 3], ends_at_spine: Bool, joining: Joining }

pub fn Recipe.section(self) -> Section {
  var actions = @moves.filter_map(move => move).flat_map(move => move.actions())
  if @ends_at_spine { actions.push(:bend(:left, 1, 2, true)) }
  Section { actions, joining: @joining }
}

// A step in opening out a folded sheet. Opening a fold adds from one page to the whole width.
pub type Undoing = fold(Border, extra: u8, is_flap_wider: Bool, is_over: Bool) | turn(Bool) | flip

// Returns the actions that these undo. Any way to fold a sheet down to a page can be had like this.
pub fn undone_by(undoings: [Undoing]) -> Section {
  var actions = List<Action>(), columns = 1, rows = 1
  for undoing in undoings {
    match undoing {
      :fold(border, extra, is_flap_wider, is_over) => {
        edit size = if border is :left | :right { columns } else { rows }
        narrower = size - extra % size
        flap = if is_flap_wider { size } else { narrower }
        actions.push(:bend(border, flap, size + narrower, is_over))
        size += narrower
      }
      :turn(is_clockwise) => {
        actions.push(:turn(is_clockwise))
        swap(edit columns, edit rows)
      }
      :flip => actions.push(:flip)
    }
  }

  Section { actions: actions.reversed(), joining: :after }
}

// Only a paper can tumble, so if any section does, they all get a paper with room to spare.
fn define_with_room(sections: [Section]) -> Text {
  if not sections.any(section => section.is_tumbled) { return define_sections(sections, none) }

  "size 1 x 1 allowance 1\n" + define_sections(sections, List.filled(sections.size, "3072 x 3072"))
}

// Defines a fold and a section for each, and a paper too if `papers` has their sizes and options.
pub fn define_sections(sections: [Section], papers: List<Text>?) -> Text {
  var text = ""
  for number, section in sections {
    steps = section.actions.map(action => action.written()).join(", ")
    text.add("fold f{number} = {if steps.is_empty() { "flat" } else { steps }}\n")
    if papers is some(given) {
      text.add(
        "paper p{number} = {given[number]}{if section.is_tumbled { ", tumble" } else { "" }}\n"
      )
    }

    text.add("section s{number} = f{number}{if papers is none { "" } else { " on p{number}" }}\n")
  }

  text
}

pub fn bind_statement(sections: [Section]) -> Text {
  var text = "s0"
  for number in 1..sections.size {
    text = match sections[number].joining {
      :around => "nest(s{number}, {text})"
      :inside => "nest({text}, s{number})"
      :before => "stack(s{number}, {text})"
      :after => "stack({text}, s{number})"
    }
  }

  "bind {text}\n"
}

// Returns none if a section has to go inside something that has no center.
pub fn make_booklet(output: Str, sections: [Section]) -> List<Leaf>? {
  var booklet = List<Leaf>()
  for number, section in sections {
    var points = print_sheet(output, "s{number}", section.is_tumbled)
    for action in section.actions { points = perform(points, action) }
    leaves = read_leaves(points)
    booklet = match if number == 0 { Joining.after } else { section.joining } {
      :around => try insert(leaves, booklet)
      :inside => try insert(booklet, leaves)
      :before => leaves + booklet
      :after => booklet + leaves
    }
  }

  booklet
}

fn insert(outer: [Leaf], inner: [Leaf]) -> List<Leaf>? {
  if not has_center(outer) { return none }
  outer[..outer.size / 2] + inner + outer[outer.size / 2..]
}

const trim_all = "trim top, right, bottom, left\n"

fn names_of(sections: [Section]) -> List<Text> {
  List.filled_by(sections.size, number => "s{number}")
}

// A trial run, with the sections in a plain stack, shows how much paper there is.
pub fn trial_run(sections: [Section]) -> Text {
  sheets_for(
    "pages 1\n{define_with_room(sections)}bind stack({names_of(sections).join(", ")})\n{trim_all}"
  )
}

// Returns the steps and diagrams. The paper that's needed depends on the trimming, so it's left
// out.
fn sheets_in(output: Str) -> Text {
  (_, some(rest)) = output.cut_text("\nSection") else panic("no sections")
  rest.lines().filter(line => not line.starts_with("  Paper ")).join("\n")
}

// Folds and gathers the printed sheets, and reads them. Then tries every choice of trimming.
fn check_folded_booklet(sections: [Section], blanks: Int) {
  names = names_of(sections)
  trial = trial_run(sections)
  described = define_with_room(sections) + bind_statement(sections)
  dummy = make_booklet(trial, sections) else {
    expect sheets_for("pages 1\n{described}{trim_all}") fails Mistake { message, .. }
      and message.starts_with("nothing can be nested")
    return
  }

  faces = 2 * dummy.size
  pages = faces - blanks % faces
  untrimmed = "pages {pages}\n{described}"
  output = sheets_for(untrimmed + trim_all)
  booklet = make_booklet(output, sections) else panic("the same sections nested before")
  expect booklet.flat_map(leaf => leaf.faces)
    == List.filled_by(faces, at => if at < pages { "{at + 1}" } else { "blank" })

  rows = read_rows(csv_for(untrimmed + trim_all))
  expect rows.map(row => row.page) == booklet.flat_map(leaf => leaf.faces)
  for number, name in names {
    expect read_instructions(output, name)
      == sections[number].actions.map(action => action.spoken())
    for side in ["front", "back"] {
      expect make_plate(rows, name, side) == read_diagram(output, "{name} {side}")
    }
  }

  for choice in 0..16 {
    trimmed = Border.all.filter(border => ((choice >> Int(border)) & 1) == 1)
    opens = booklet.all(leaf => leaf.seams.all(seam => seam.0 == :left or trimmed.has(seam.0)))
    text = untrimmed + trimmed.map(border => "trim {border.name}\n").join("")
    printed = sheets_for(text) catch _ { "" }
    if opens and (trimmed.has(:left) or is_hung(booklet)) {
      expect sheets_in(printed) == sheets_in(output)

      // Whatever is said of the spine is true of the paper.
      is_cut = trimmed.has(:left)
      is_side_by_side = has_folds_side_by_side(booklet)
      expect printed.contains("can be stapled") == (has_center(booklet) and not is_cut)
      expect printed.contains("has to be glued") == is_cut
      expect printed.contains("has folds side by side") == (is_side_by_side and not is_cut)
      expect printed.contains("can't be opened there")
        == (not is_cut and not is_side_by_side and not has_center(booklet))
    } else {
      expect printed == ""
    }
  }
}

test "folding the printed sheets gives the booklet" (
  first: Recipe,
  more: [Recipe?; 3],
  blanks: u8,
) {
  check_folded_booklet(
    ([first] + more.filter_map(recipe => recipe)).map(recipe => recipe.section()),
    blanks,
  )
}

test "folding the printed sheets gives the booklet, whichever of them are tumbled" (
  first: Recipe,
  more: [(Recipe, Bool)?; 3],
  blanks: u8,
) {
  chosen = [(first, true)] + more.filter_map(choice => choice)
  check_folded_booklet(
    chosen.map(((recipe, is_tumbled)) => Section { ..recipe.section(), is_tumbled }),
    blanks,
  )
}

pub const folio = Section { actions: [:bend(:left, 1, 2, true)], joining: :inside }

test "any fractions in any order, alone and around a folio" (undoings: [Undoing; 7], blanks: u8) {
  set_time_limit(120s)
  for count in 1..=undoings.size { check_folded_booklet([undone_by(undoings[..count])], blanks) }
  check_folded_booklet([undone_by([:fold(:left, 0, true, true)] + undoings[..5]), folio], blanks)
}

test "the largest sheets" {
  set_time_limit(120s)
  borders = each<[Border; 2]>([:left, :top], [:right, :left], [:bottom, :top])
  check_folded_booklet(
    [undone_by(List.filled_by(10, at => :fold(borders[at % 2], 0, true, at % 3 == 0)))],
    3,
  )
}

test "every section of up to three plain steps, around a folio" {
  set_time_limit(120s)
  var moves: List<Move?> = [none, :flip, :turn(true), :turn(false)]
  for border in Border.all { moves.extend([:half(border, true), :half(border, false)]) }

  for a in moves {
    for b in moves {
      for c in moves {
        section = Recipe { moves: [a, b, c], ends_at_spine: false, joining: :after }.section()
        check_folded_booklet([section], 0)
        check_folded_booklet([section, folio], 1)
      }
    }
  }
}

test "every roll fold, alone and inside a folio" {
  set_time_limit(120s)
  either = [true, false]
  move = Move.rolled(each(Border.all), each(either), each(either), each(either), each(either))
  section = Section { actions: move.actions(), joining: :after }
  check_folded_booklet([section], 0)
  check_folded_booklet([folio, Section { ..section, joining: :inside }], 0)
}
