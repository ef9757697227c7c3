// The rules that `impose` claims of a finished layout. They look only at the plates, and use none
// of the code that folds or places, so that a slip there can't change them too.
import ./binding { Leaf }
import ./layout { Area, Extent, Layout, Measures, Placement, Spot }
import ./paper { Edge, Grid }
import ./press { Length, Mm, Sizes, Stock }

// Is true if the place is on one of the sheets.
pub spec fn is_on_a_sheet(layout: Layout, spot: Spot) -> Bool {
  layout.grids.get(spot.plate.section) is some(grid)
    and 0 <= spot.column < grid.columns
    and 0 <= spot.row < grid.rows
}

// Is true if the two are printed on the same piece of paper, with their heads at the same edge of
// it. Turning a sheet like a page swaps its left and right, and tumbling swaps its top and bottom.
pub spec fn are_back_to_back(layout: Layout, a: Placement, b: Placement) -> Bool {
  a.spot.plate.section == b.spot.plate.section
    and a.spot.plate.side != b.spot.plate.side
    and layout.grids.get(a.spot.plate.section) is some(grid)
    and layout.turns.get(a.spot.plate.section) is some(turn)
    and match turn {
      :like_a_page => a.spot.column + b.spot.column == grid.columns - 1
        and a.spot.row == b.spot.row
        and (a.head, b.head) is (:top, :top)
          | (:bottom, :bottom)
          | (:left, :right)
          | (:right, :left)
      :tumble => a.spot.column == b.spot.column
        and a.spot.row + b.spot.row == grid.rows - 1
        and (a.head, b.head) is (:top, :bottom)
          | (:bottom, :top)
          | (:left, :left)
          | (:right, :right)
    }
}

// Is true if `b` is the next place to `a` on the same plate, toward this edge of the plate.
pub spec fn is_beside(a: Spot, b: Spot, toward: Edge) -> Bool {
  a.plate == b.plate and match toward {
    :top => b.column == a.column and b.row == a.row - 1
    :right => b.column == a.column + 1 and b.row == a.row
    :bottom => b.column == a.column and b.row == a.row + 1
    :left => b.column == a.column - 1 and b.row == a.row
  }
}

// Returns the edge of the booklet at which this border of a page's place ends up. A page at an even
// position is a recto, with the spine on its left, and a verso has the spine on its right.
pub spec fn booklet_edge(placement: Placement, position: Int, border: Edge) -> Edge {
  match (Int(border) - Int(placement.head) + 4) % 4 {
    0 => :top
    1 => if position % 2 == 0 { :right } else { :left }
    2 => :bottom
    else => if position % 2 == 0 { :left } else { :right }
  }
}

// Is true unless the two places are neighbors on a plate, and so one piece of paper, and the border
// between them is neither in the spine nor trimmed off.
pub spec fn are_parted(a: Placement, a_at: Int, b: Placement, trimmed: [Edge]) -> Bool {
  every border: Edge {
    edge = booklet_edge(a, a_at, border)
    if is_beside(a.spot, b.spot, border) { edge == :left or trimmed.has(edge) }
  }
}

// Is true unless the two are neighbors on a plate that no fold could bring into their positions.
// They have to be a recto and a verso, and meet head to head, foot to foot or side to same side.
pub spec fn meet_at_a_fold(a: Placement, a_at: Int, b: Placement, b_at: Int) -> Bool {
  every a_border: Edge {
    every b_border: Edge {
      if is_beside(a.spot, b.spot, a_border) and is_beside(b.spot, a.spot, b_border) {
        a_at % 2 != b_at % 2 and booklet_edge(a, a_at, a_border) == booklet_edge(b, b_at, b_border)
      }
    }
  }
}

// Is true if the sheet goes on past the page's spine edge, so that there's a fold to hold it by.
pub spec fn hangs_from_the_spine(layout: Layout, placement: Placement, position: Int) -> Bool {
  spot = placement.spot
  layout.grids.get(spot.plate.section) is some(grid) and every border: Edge {
    if booklet_edge(placement, position, border) == :left {
      match border {
        :top => spot.row > 0
        :right => spot.column < grid.columns - 1
        :bottom => spot.row < grid.rows - 1
        :left => spot.column > 0
      }
    }
  }
}

// The rest are for a plan with a size. Their sums are in Mm's units.

// Is true if the two rectangles, on opposite sides of a sheet, are the same piece of its paper.
pub spec fn are_the_same_paper(a: Area, b: Area, stock: Stock) -> Bool {
  a.width == b.width and a.height == b.height and match stock.turn {
    :like_a_page => a.y == b.y and a.x + a.width + b.x == stock.size.width
    :tumble => a.x == b.x and a.y + a.height + b.y == stock.size.height
  }
}

// Is true if the rectangle isn't empty, is on the paper, and is clear of the strip along the
// bottom.
pub spec fn is_printable(area: Area, stock: Stock) -> Bool {
  0 <= area.x < area.x + area.width <= stock.size.width
    and 0 <= area.y < area.y + area.height <= stock.size.height - stock.gripper
}

pub spec fn are_apart(a: Area, b: Area) -> Bool {
  a.x + a.width <= b.x or b.x + b.width <= a.x or a.y + a.height <= b.y or b.y + b.height <= a.y
}

// Is true if the two don't even touch.
pub spec fn have_a_gap(a: Area, b: Area) -> Bool {
  a.x + a.width < b.x or b.x + b.width < a.x or a.y + a.height < b.y or b.y + b.height < a.y
}

// Is true if the two are neighbors on a plate, and the fold between them is at a trimmed edge.
pub spec fn meet_at_a_trimmed_edge(a: Placement, a_at: Int, b: Placement, trimmed: [Edge]) -> Bool {
  any border: Edge {
    is_beside(a.spot, b.spot, border) and trimmed.has(booklet_edge(a, a_at, border))
  }
}

// Returns the width and height, on the plate, of the place for a page whose top points to `head`.
pub spec fn place_size(head: Edge, sizes: Sizes, trimmed: [Edge]) -> (Int, Int) {
  allowance = sizes.allowance.units
  width = sizes.page.width.units
    + (if trimmed.has(:left) { allowance } else { 0 })
    + if trimmed.has(:right) { allowance } else { 0 }
  height = sizes.page.height.units
    + (if trimmed.has(:top) { allowance } else { 0 })
    + if trimmed.has(:bottom) { allowance } else { 0 }
  if head is :top | :bottom { (width, height) } else { (height, width) }
}

// Is true if this is the size of a grid of such places, with its gripper strips.
pub spec fn is_room_for(needs: Extent, grid: Grid, place: (Int, Int), stock: Stock) -> Bool {
  needs.width.units == place.0 * grid.columns
    and needs.height.units
      == place.1 * grid.rows
        + stock.gripper.units
        + if stock.turn == :tumble { stock.gripper.units } else { 0 }
}

pub spec fn fits(needs: Extent, stock: Stock) -> Bool {
  needs.width <= stock.size.width and needs.height <= stock.size.height
}

// Returns how much the knife takes off a place, at the border that ends up at this edge.
spec fn cut_off(edge: Edge, creep: Mm, sizes: Sizes, trimmed: [Edge]) -> Int {
  (if trimmed.has(edge) { sizes.allowance.units } else { 0 })
    + if edge == :right { creep.units } else { 0 }
}

// Is true if the rectangle is what trimming leaves of the place where the diagram has its page. The
// block is centered, and stands on the gripper margin, which tumbling brings to the top.
pub spec fn is_left_by_trimming(
  area: Area,
  placement: Placement,
  position: Int,
  grid: Grid,
  creep: Mm,
  sizes: Sizes,
  trimmed: [Edge],
) -> Bool {
  opaque

  spot = placement.spot
  stock = sizes.stocks.get(spot.plate.section) else return false
  (width, height) = place_size(placement.head, sizes, trimmed)
  block_top = if spot.plate.side == :back and stock.turn == :tumble {
    stock.gripper.units
  } else {
    stock.size.height.units - stock.gripper.units - height * grid.rows
  }

  top = cut_off(booklet_edge(placement, position, :top), creep, sizes, trimmed)
  right = cut_off(booklet_edge(placement, position, :right), creep, sizes, trimmed)
  bottom = cut_off(booklet_edge(placement, position, :bottom), creep, sizes, trimmed)
  left = cut_off(booklet_edge(placement, position, :left), creep, sizes, trimmed)
  block_left = area.x.units - left - width * spot.column
  2 * block_left + width * grid.columns == stock.size.width.units
    and area.y.units == block_top + height * spot.row + top
    and area.width.units == width - left - right
    and area.height.units == height - top - bottom
}

pub spec fn are_left_by_trimming(
  measures: Measures,
  placements: [Placement],
  grids: [Grid],
  sizes: Sizes,
  trimmed: [Edge],
) -> Bool {
  measures.areas.size == placements.size and every at, placement in placements {
    grids.get(placement.spot.plate.section) is some(grid)
      and measures.creeps.get(at / 2) is some(creep)
      and is_left_by_trimming(measures.areas[at], placement, at, grid, creep, sizes, trimmed)
  }
}

// Is true if each section needs just the room for its block and strips, and its paper has that.
pub spec fn have_room(
  measures: Measures,
  placements: [Placement],
  grids: [Grid],
  sizes: Sizes,
  trimmed: [Edge],
) -> Bool {
  every placement in placements {
    number = placement.spot.plate.section
    grids.get(number) is some(grid)
      and sizes.stocks.get(number) is some(stock)
      and measures.needs.get(number) is some(needs)
      and is_room_for(needs, grid, place_size(placement.head, sizes, trimmed), stock)
      and fits(needs, stock)
  }
}

// Creep and the knife, for a plan with a size. These look at the booklet's leaves, and both rest on
// how deep a spine fold lies.

// Is true if the leaves at these two positions are joined by a fold at the spine.
pub spec fn are_hinged(leaves: [Leaf], a: Int, b: Int) -> Bool {
  0 <= a < leaves.size
    and 0 <= b < leaves.size
    and binding.share_a_fold(leaves[a], leaves[b], :left)
}

pub spec fn thickness_of(leaf: Leaf, stocks: [Stock]) -> Int {
  if stocks.get(leaf.section) is some(stock) { stock.thickness.units } else { 0 }
}

// Adds up the spine folds that run from a leaf before position `before` to one at `from` or later.
pub spec fn thickness_across(leaves: [Leaf], stocks: [Stock], before: Int, from: Int) -> Int {
  claim result >= 0

  if not (0 < before <= leaves.size) { return 0 }

  is_across = any other in from..leaves.size { are_hinged(leaves, before - 1, other) }
  thickness_across(leaves, stocks, before - 1, from)
    + if is_across { thickness_of(leaves[before - 1], stocks) } else { 0 }
}

// How far in a leaf's spine fold lies: the thickness of the spine folds with an end on each side of
// the leaf.
pub spec fn spine_depth(at: Int, leaves: [Leaf], stocks: [Stock]) -> Int {
  thickness_across(leaves, stocks, at, at + 1)
}

// How much a leaf loses at its outer edge.
pub spec fn creep_at(at: Int, leaves: [Leaf], stocks: [Stock], trimmed: [Edge]) -> Int {
  has_creep = trimmed.has(:right) and not trimmed.has(:left)
  if has_creep { spine_depth(at, leaves, stocks) } else { 0 }
}

// How far in a leaf's fold at this edge lies.
pub spec fn depth_at(at: Int, edge: Edge, leaves: [Leaf], stocks: [Stock]) -> Int {
  if edge == :left { spine_depth(at, leaves, stocks) } else { 0 }
}

// Is true if cutting this much off each trimmed edge gets past every fold there.
pub spec fn cuts_every_fold(cut: Int, leaves: [Leaf], stocks: [Stock], trimmed: [Edge]) -> Bool {
  every at, leaf in leaves {
    every edge: Edge {
      if trimmed.has(edge) and leaf.has_fold(edge) { cut > depth_at(at, edge, leaves, stocks) }
    }
  }
}

// The rest are for a plan with a bleed.

pub spec fn covers(outer: Area, inner: Area) -> Bool {
  outer.x <= inner.x
    and outer.y <= inner.y
    and inner.x + inner.width <= outer.x + outer.width
    and inner.y + inner.height <= outer.y + outer.height
}

spec fn bleed_at(edge: Edge, bleed: Length, trimmed: [Edge]) -> Int {
  if trimmed.has(edge) { bleed.units } else { 0 }
}

// Is true if `printed` runs past `finished` by the bleed at the borders that are trimmed, and stops
// with it at the others.
pub spec fn is_grown(
  printed: Area,
  finished: Area,
  placement: Placement,
  position: Int,
  bleed: Length,
  trimmed: [Edge],
) -> Bool {
  top = bleed_at(booklet_edge(placement, position, :top), bleed, trimmed)
  right = bleed_at(booklet_edge(placement, position, :right), bleed, trimmed)
  bottom = bleed_at(booklet_edge(placement, position, :bottom), bleed, trimmed)
  left = bleed_at(booklet_edge(placement, position, :left), bleed, trimmed)
  printed.x.units == finished.x.units - left
    and printed.y.units == finished.y.units - top
    and printed.width.units == finished.width.units + left + right
    and printed.height.units == finished.height.units + top + bottom
}

// Is true if each page is printed in its grown rectangle, and nothing is printed on a blank.
pub spec fn are_grown(
  printed: [Area?],
  finished: [Area],
  placements: [Placement],
  bleed: Length,
  trimmed: [Edge],
) -> Bool {
  printed.size == placements.size
    and finished.size == placements.size
    and every at, placement in placements {
      (printed[at] is none) == (placement.page is none)
        and if printed[at] is some(area) {
          is_grown(area, finished[at], placement, at, bleed, trimmed)
        }
    }
}

pub spec fn is_on_the_paper(area: Area, stock: Stock) -> Bool {
  0 <= area.x
    and 0 <= area.y
    and area.x + area.width <= stock.size.width
    and area.y + area.height <= stock.size.height
}
