// Folding one sheet.
//
// A sheet is a grid of cells, each of which becomes one leaf of the booklet. It starts flat on the
// table with its front up. Whatever it has been folded into so far is called the packet.

// Far more than any press folds. Without a limit, forty short steps would ask for a trillion
// leaves.
pub const max_leaves = 1024

// The edges are in clockwise order, and y grows downward.
pub table Edge | dx: Int | dy: Int {
  top          | 0       | -1
  right        | 1       | 0
  bottom       | 0       | 1
  left         | -1      | 0
}

pub table Edge.clockwise(self) -> Edge {
  :top    => :right
  :right  => :bottom
  :bottom => :left
  :left   => :top
}

pub fn Edge.opposite(self) -> Edge { @clockwise().clockwise() }

pub fn Edge.is_vertical(self) -> Bool { self is :left | :right }

// Returns the edge as it's seen from behind, after the paper is turned over like a page.
pub fn Edge.from_behind(self) -> Edge {
  if @is_vertical() { @opposite() } else { self }
}

pub type Side = front | back

pub fn Side.other(self) -> Side {
  if self == :front { :back } else { :front }
}

// A place on the flat sheet, counted from 0 at the top left of its front.
pub data Cell { column: Int, row: Int }

// How a cell lies on the table: the side of the sheet that faces up, and the edge of the sheet, as
// named from its front, that points to the packet's top.
pub data Pose { up: Side, head: Edge }

// Returns the edge of the sheet that points to this edge of the packet.
pub fn Pose.sheet_edge(self, edge: Edge) -> Edge {
  match if @up == :front { edge } else { edge.from_behind() } {
    :top => @head
    :right => @head.clockwise()
    :bottom => @head.opposite()
    :left => @head.opposite().clockwise()
  }
}

// Returns the pose after turning over around a hinge that runs along this edge.
pub fn Pose.turned_over(self, hinge: Edge) -> Pose {
  Pose { up: @up.other(), head: if hinge.is_vertical() { @head } else { @head.opposite() } }
}

pub data Layer { cell: Cell, pose: Pose }

// Returns the cell that the paper runs on to at this edge of the packet. It may be off the sheet.
pub fn Layer.neighbor(self, edge: Edge) -> Cell {
  toward = @pose.sheet_edge(edge)
  Cell { column: @cell.column + toward.dx, row: @cell.row + toward.dy }
}

// The same for claims, with arithmetic that can't overflow.
pub spec fn Layer.runs_on_to(self, cell: Cell, edge: Edge) -> Bool {
  toward = @pose.sheet_edge(edge)
  cell.column == @cell.column + toward.dx and cell.row == @cell.row + toward.dy
}

// Is true if both pages are on their sides on the flat sheet, or neither is.
pub spec fn Layer.lies_like(self, other: Layer) -> Bool {
  @pose.head.is_vertical() == other.pose.head.is_vertical()
}

pub type Count = Int where 1 <= it <= max_leaves
pub data Share { parts: Count, of: Count } where parts < of
pub type Way = over | under

// The flap is this share of the packet, at this edge, and it goes over or under the rest.
pub data Fold { edge: Edge, share: Share, way: Way }

pub type Step =
  | fold(Fold)
  | turn_clockwise
  | turn_counterclockwise
  | flip  // Turns the whole packet over, like a page.

pub data Grid { columns: Count, rows: Count }

pub fn Grid.has(self, cell: Cell) -> Bool { 0 <= cell.column < @columns and 0 <= cell.row < @rows }

fn Grid.across(self, edge: Edge) -> Count {
  if edge.is_vertical() { @columns } else { @rows }
}

fn Grid.with_across(self, edge: Edge, size: Count) -> Grid {
  if edge.is_vertical() { Grid { ..self, columns: size } } else { Grid { ..self, rows: size } }
}

fn Grid.turned(self) -> Grid { Grid { columns: @rows, rows: @columns } }

// Returns the size of a packet after a step, or none if the crease would run through a page.
spec fn size_after(size: Grid, step: Step) -> Grid? {
  match step {
    :fold(Fold { edge, share, .. }) => {
      across = size.across(edge)
      flap = across * share.parts / share.of
      if flap * share.of != across * share.parts { return none }
      size.with_across(edge, max(flap, across - flap))
    }
    :turn_clockwise | :turn_counterclockwise => size.turned()
    :flip => size
  }
}

// Is true if the steps fold a packet of this size down to one page, creasing only between pages.
pub spec fn folds_to_a_page(size: Grid, steps: [Step]) -> Bool {
  if steps.is_empty() { return size.columns == 1 and size.rows == 1 }

  size_after(size, steps[0]) is some(next) and folds_to_a_page(next, steps[1..])
}

// The arithmetic by which `sheet_grid` undoes a fold.
proof fn unfolding_is_undone(folded: Count, share: Share, size: Count) {
  require size * max(share.parts, share.of - share.parts) == folded * share.of

  spec flap = if 2 * share.parts >= share.of { Int(folded) } else { size - folded }
  claim size * share.parts == flap * share.of
  claim size * share.parts / share.of == flap
  claim max(flap, size - flap) == folded
}

// Each case holds the index of the step at fault.
pub type FoldError = crease_crosses_page(Size) | too_many_leaves(Size)

// Works out the sheet's size by undoing the steps, from a packet that's the size of one page.
fn sheet_grid(steps: [Step]) -> Grid {
  claim if succeeds { folds_to_a_page(result, steps) }

  var grid = Grid { columns: 1, rows: 1 }
  for at, step in reverse steps {
    invariant folds_to_a_page(grid, steps[at..])

    spec folded = grid
    match step {
      :fold(Fold { edge, share, .. }) => {
        // A folded packet is as wide as the flap or the rest, whichever is wider.
        wider = max(share.parts, share.of - share.parts)
        scaled = grid.across(edge) * share.of
        if scaled % wider != 0 { fail FoldError.crease_crosses_page(at) }
        size = Count.of(scaled / wider) else fail FoldError.too_many_leaves(at)
        proof unfolding_is_undone(grid.across(edge), share, size)
        grid = grid.with_across(edge, size)
        if grid.columns * grid.rows > max_leaves { fail FoldError.too_many_leaves(at) }
      }
      :turn_clockwise | :turn_counterclockwise => grid = grid.turned()
      :flip => {}
    }

    prove size_after(grid, step) == folded
  }

  grid
}

// A layer, and where it is in the packet, in pages from the top left.
data Panel { layer: Layer, x: Int, y: Int }

fn Panel.with_pose(self, pose: Pose) -> Panel { Panel { ..self, layer: Layer { ..@layer, pose } } }

// Returns how many pages lie between the panel and this edge of the packet.
fn Panel.distance(self, edge: Edge, size: Grid) -> Int {
  match edge {
    :top => @y
    :right => size.columns - 1 - @x
    :bottom => size.rows - 1 - @y
    :left => @x
  }
}

fn Panel.at_distance(self, edge: Edge, size: Grid, distance: Int) -> Panel {
  match edge {
    :top => Panel { ..self, y: distance }
    :right => Panel { ..self, x: size.columns - 1 - distance }
    :bottom => Panel { ..self, y: size.rows - 1 - distance }
    :left => Panel { ..self, x: distance }
  }
}

// A fold that has been measured in pages. The crease becomes the packet's new edge.
data Crease { edge: Edge, flap: Int, before: Grid, after: Grid }

fn Crease.lifts(self, panel: Panel) -> Bool { panel.distance(@edge, @before) < @flap }

fn Panel.folded(self, crease: Crease) -> Panel {
  distance = @distance(crease.edge, crease.before)
  if not crease.lifts(self) {
    return @at_distance(crease.edge, crease.after, distance - crease.flap)
  }

  moved = @at_distance(crease.edge, crease.after, crease.flap - 1 - distance)
  moved.with_pose(@layer.pose.turned_over(crease.edge))
}

fn Panel.turned_clockwise(self, size: Grid) -> Panel {
  pose = Pose { ..@layer.pose, head: @layer.pose.sheet_edge(:left) }
  Panel { ..@with_pose(pose), x: size.rows - 1 - @y, y: @x }
}

fn Panel.flipped(self, size: Grid) -> Panel {
  Panel { ..@with_pose(@layer.pose.turned_over(:left)), x: size.columns - 1 - @x }
}

spec fn Panel.is_within(self, size: Grid) -> Bool { 0 <= @x < size.columns and 0 <= @y < size.rows }

// Is true unless `b` is where the paper runs on to from an edge of `a`, and has come away from it.
// It has to lie flat beside `a`, or else be folded back on it along that edge.
spec fn is_untorn(a: Panel, b: Panel) -> Bool {
  opaque

  every edge: Edge {
    not a.layer.runs_on_to(b.layer.cell, edge)
      or (b.x == a.x + edge.dx and b.y == a.y + edge.dy and b.layer.pose == a.layer.pose)
      or (b.x == a.x and b.y == a.y and b.layer.pose == a.layer.pose.turned_over(edge))
  }
}

// A panel's place and its pose are worked out separately, and this shows that they agree.
proof fn a_fold_tears_nothing(a: Panel, b: Panel, crease: Crease) {
  require a.is_within(crease.before), b.is_within(crease.before), is_untorn(a, b)
  require 0 <= crease.flap <= max_leaves

  claim is_untorn(a.folded(crease), b.folded(crease))
}

// Where panels are piled in one place, the one that's earlier in the list is on top.
data Packet { size: Grid, panels: List<Panel> }

spec fn copies(panels: [Panel], cell: Cell) -> Int {
  panels.count(panel => panel.layer.cell == cell)
}

// Is true if every panel is within the packet's outline, and none has come away from a neighbor or
// lies crosswise to another.
spec fn is_intact(size: Grid, panels: [Panel]) -> Bool {
  (every panel in panels { panel.is_within(size) }) and every a in panels {
    every b in panels { is_untorn(a, b) and a.layer.lies_like(b.layer) }
  }
}

fn Packet.flat(size: Grid) -> Packet {
  claim is_intact(result.size, result.panels)
  claim every cell: Cell { copies(result.panels, cell) == Int(size.has(cell)) }

  var panels = List<Panel>()
  for y in 0..size.rows {
    for x in 0..size.columns {
      invariant every cell: Cell {
        copies(panels, cell)
          == Int(size.has(cell) and (cell.row < y or (cell.row == y and cell.column < x)))
      }

      invariant every panel in panels {
        panel.is_within(size)
          and panel.layer.cell == Cell { column: panel.x, row: panel.y }
          and panel.layer.pose == Pose { up: :front, head: :top }
      }

      layer = Layer { cell: Cell { column: x, row: y }, pose: Pose { up: :front, head: :top } }
      panels.push(Panel { layer, x, y })
    }
  }

  Packet { size, panels }
}

fn Packet.folded(self, fold: Fold) -> Packet {
  proved require is_intact(@size, @panels)
  claim is_intact(result.size, result.panels)
  claim every cell: Cell { copies(result.panels, cell) == copies(@panels, cell) }

  across = @size.across(fold.edge)
  flap = across * fold.share.parts / fold.share.of
  size = @size.with_across(fold.edge, max(flap, across - flap))
  crease = Crease { edge: fold.edge, flap, before: @size, after: size }

  // The flap lands upside down, so its layers are in the opposite order.
  lifted = @panels.filter(panel => crease.lifts(panel)).reversed()
  resting = @panels.filter(panel => not crease.lifts(panel))
  pile = if fold.way == :over { lifted + resting } else { resting + lifted }
  prove every cell: Cell { copies(pile, cell) == copies(@panels, cell) }
  panels = pile.map(panel => panel.folded(crease))
  prove every at, panel in panels { panel.layer.cell == pile[at].layer.cell }
  prove every cell: Cell { copies(panels, cell) == copies(pile, cell) }
  prove is_intact(@size, pile)
  prove every a in pile {
    every b in pile { is_untorn(a.folded(crease), b.folded(crease)) }
  } by {
    a_fold_tears_nothing(a, b, crease)
  }

  Packet { size, panels }
}

fn Packet.turned_clockwise(self) -> Packet {
  proved require is_intact(@size, @panels)
  claim is_intact(result.size, result.panels)

  Packet { size: @size.turned(), panels: @panels.map(panel => panel.turned_clockwise(@size)) }
}

fn Packet.flipped(self) -> Packet {
  proved require is_intact(@size, @panels)
  claim is_intact(result.size, result.panels)

  prove every a in @panels {
    every b in @panels { is_untorn(a.flipped(@size), b.flipped(@size)) }
  }

  Packet { size: @size, panels: @panels.reversed().map(panel => panel.flipped(@size)) }
}

fn Packet.after(self, step: Step) -> Packet {
  proved require is_intact(@size, @panels)
  claim is_intact(result.size, result.panels)
  proved require size_after(@size, step) is not none
  claim result.size == size_after(@size, step)
  claim every cell: Cell { copies(result.panels, cell) == copies(@panels, cell) }

  match step {
    :fold(fold) => @folded(fold)
    :turn_clockwise => @turned_clockwise()
    :turn_counterclockwise => @turned_clockwise().turned_clockwise().turned_clockwise()
    :flip => @flipped()
  }
}

// A sheet that's folded down to the size of a page, with its layers from top to bottom.
pub type Folded { pub readonly grid: Grid, pub readonly layers: List<Layer> }
  // Every cell of the sheet is exactly one layer.
  claim every cell: Cell {
    @layers.count(layer => layer.cell == cell) == Int(@grid.has(cell))
  }
  claim every layer in @layers { @grid.has(layer.cell) }
  claim every a in @layers {
    every b in @layers { a.lies_like(b) }
  }
  // Nothing is torn: neighbors on the sheet are folded back on each other, along a shared edge.
  claim every a in @layers {
    every b in @layers {
      every edge: Edge {
        if a.runs_on_to(b.cell, edge) { b.pose == a.pose.turned_over(edge) }
      }
    }
  }

pub fn fold_sheet(steps: [Step]) -> Folded {
  claim if succeeds { folds_to_a_page(result.grid, steps) }

  grid = sheet_grid(steps)
  var packet = Packet.flat(grid)
  for at, step in steps {
    invariant is_intact(packet.size, packet.panels)
    invariant folds_to_a_page(packet.size, steps[at..])
    invariant every cell: Cell { copies(packet.panels, cell) == Int(grid.has(cell)) }

    packet = packet.after(step)
  }

  // The packet is now the size of a page, so its panels are in one pile.
  prove packet.size == Grid { columns: 1, rows: 1 }
  Folded { grid, layers: packet.panels.map(panel => panel.layer) }
}
