// The rules that `impose` claims of a finished layout, in four parts: for any plan, for a size, for
// creep and the knife, and for a bleed. They look only at the plates, and use none of the code that
// folds, places or measures, so that a slip there can't change them too. The exception is the third
// part, which has to ask the leaves where their folds are.
//
// One more claim, that the pages follow the gathered leaves, is in the terms of gathering.stet and
// placing.stet.
import ./binding { Leaf }
import ./layout { Area, Extent, Layout, Measures, Placement, Spot }
import ./paging { Paging }
import ./paper { Edge, Grid }
import ./plan { Plan }
import ./press { Length, Mm, Sizes, Stock }

// ---- Any plan ----

// The booklet has every page once, in order, and blanks everywhere else.
pub spec fn has_every_page_once(layout: Layout, asked: Paging) -> Bool {
  paging.without_blanks(layout.placements.map(placement => placement.page))
    == range_list(1, asked.pages + 1)
}

// A page that has to be a recto is on the front of its leaf, and a verso is on the back.
pub spec fn obeys_recto_and_verso(layout: Layout, asked: Paging) -> Bool {
  every at, placement in layout.placements {
    if placement.page is some(page) and asked.hands.get(page) is some(hand) {
      (hand == :recto) == (at % 2 == 0)
    }
  }
}

// A sheet is tumbled exactly when its section's paper says so.
pub spec fn tumbles_as_its_papers_say(layout: Layout, source: Plan) -> Bool {
  layout.turns.size == source.sections.size and every number, turn in layout.turns {
    (turn == :tumble) == (source.sizes is some(sizes) and sizes.stocks[number].turn == :tumble)
  }
}

// Is true if the place is on one of the sheets.
pub spec fn is_on_a_sheet(layout: Layout, spot: Spot) -> Bool {
  layout.grids.get(spot.plate.section) is some(grid)
    and 0 <= spot.column < grid.columns
    and 0 <= spot.row < grid.rows
}

// Every place on both sides of every sheet is used exactly once, and nothing is off the sheets.
pub spec fn uses_every_place_once(layout: Layout) -> Bool {
  every spot: Spot {
    layout.placements.count(placement => placement.spot == spot) == Int(is_on_a_sheet(layout, spot))
  }
}

// Is true if the two are printed on the same piece of paper, with their heads at the same edge of
// it. Turning a sheet like a page swaps its left and right, and tumbling swaps its top and bottom.
pub spec fn are_back_to_back(layout: Layout, a: Placement, b: Placement) -> Bool {
  a.spot.plate.section == b.spot.plate.section
    and a.spot.plate.side != b.spot.plate.side
    and layout.grids.get(a.spot.plate.section) is some(grid)
    and layout.turns.get(a.spot.plate.section) is some(turn)
    and match turn {
      :like_a_page => a.spot.column + b.spot.column == grid.columns - 1
        and a.spot.row == b.spot.row
        and (a.head, b.head) is (:top, :top)
          | (:bottom, :bottom)
          | (:left, :right)
          | (:right, :left)
      :tumble => a.spot.column == b.spot.column
        and a.spot.row + b.spot.row == grid.rows - 1
        and (a.head, b.head) is (:top, :bottom)
          | (:bottom, :top)
          | (:left, :left)
          | (:right, :right)
    }
}

// A leaf's two faces are consecutive pages, printed back to back.
pub spec fn has_consecutive_pages_back_to_back(layout: Layout) -> Bool {
  layout.placements.size % 2 == 0 and every leaf in 0..layout.placements.size / 2 {
    front = layout.placements[2 * leaf]
    back = layout.placements[2 * leaf + 1]
    paging.follows(front.page, back.page) and are_back_to_back(layout, front, back)
  }
}

// Is true if `b` is the next place to `a` on the same plate, toward this edge of the plate.
pub spec fn is_beside(a: Spot, b: Spot, toward: Edge) -> Bool {
  a.plate == b.plate and match toward {
    :top => b.column == a.column and b.row == a.row - 1
    :right => b.column == a.column + 1 and b.row == a.row
    :bottom => b.column == a.column and b.row == a.row + 1
    :left => b.column == a.column - 1 and b.row == a.row
  }
}

// Returns the edge of the booklet at which this border of a page's place ends up. A page at an even
// position is a recto, with the spine on its left, and a verso has the spine on its right.
pub spec fn booklet_edge(placement: Placement, position: Int, border: Edge) -> Edge {
  match (Int(border) - Int(placement.head) + 4) % 4 {
    0 => :top
    1 => if position % 2 == 0 { :right } else { :left }
    2 => :bottom
    else => if position % 2 == 0 { :left } else { :right }
  }
}

// Is true unless the two places are neighbors on a plate, and so one piece of paper, and the border
// between them is neither in the spine nor trimmed off.
pub spec fn are_parted(a: Placement, a_at: Int, b: Placement, trimmed: [Edge]) -> Bool {
  every border: Edge {
    edge = booklet_edge(a, a_at, border)
    if is_beside(a.spot, b.spot, border) { edge == :left or trimmed.has(edge) }
  }
}

// No two pages are left joined by a fold, except at the spine.
pub spec fn leaves_no_pages_joined(layout: Layout, trimmed: [Edge]) -> Bool {
  every at, a in layout.placements {
    every b in layout.placements { are_parted(a, at, b, trimmed) }
  }
}

// Is true unless the two are neighbors on a plate that no fold could bring into their positions.
// They have to be a recto and a verso, and meet head to head, foot to foot or side to same side.
pub spec fn meet_at_a_fold(a: Placement, a_at: Int, b: Placement, b_at: Int) -> Bool {
  every a_border: Edge {
    every b_border: Edge {
      if is_beside(a.spot, b.spot, a_border) and is_beside(b.spot, a.spot, b_border) {
        a_at % 2 != b_at % 2 and booklet_edge(a, a_at, a_border) == booklet_edge(b, b_at, b_border)
      }
    }
  }
}

// No page is turned or placed in a way that would take a tear.
pub spec fn folds_without_a_tear(layout: Layout) -> Bool {
  every a_at, a in layout.placements {
    every b_at, b in layout.placements { meet_at_a_fold(a, a_at, b, b_at) }
  }
}

// Is true if the sheet goes on past the page's spine edge, so that there's a fold to hold it by.
pub spec fn hangs_from_the_spine(layout: Layout, placement: Placement, position: Int) -> Bool {
  spot = placement.spot
  layout.grids.get(spot.plate.section) is some(grid) and every border: Edge {
    if booklet_edge(placement, position, border) == :left {
      match border {
        :top => spot.row > 0
        :right => spot.column < grid.columns - 1
        :bottom => spot.row < grid.rows - 1
        :left => spot.column > 0
      }
    }
  }
}

// No leaf falls out.
pub spec fn holds_every_leaf(layout: Layout) -> Bool {
  every at, placement in layout.placements { hangs_from_the_spine(layout, placement, at) }
}

// ---- A size ----
// From here on, a length that's an Int is in Mm's units.

// Is true if the two rectangles, on opposite sides of a sheet, are the same piece of its paper.
pub spec fn are_the_same_paper(a: Area, b: Area, stock: Stock) -> Bool {
  a.width == b.width and a.height == b.height and match stock.turn {
    :like_a_page => a.y == b.y and a.x + a.width + b.x == stock.size.width
    :tumble => a.x == b.x and a.y + a.height + b.y == stock.size.height
  }
}

// A leaf's two pages cover exactly the same piece of paper.
pub spec fn pages_back_each_other(measures: Measures, placements: [Placement]) -> Bool {
  every leaf in 0..placements.size / 2 {
    stock = measures.sizes.stocks[placements[2 * leaf].spot.plate.section]
    are_the_same_paper(measures.areas[2 * leaf], measures.areas[2 * leaf + 1], stock)
  }
}

// Is true if the rectangle isn't empty, is on the paper, and is clear of the strip along the
// bottom.
pub spec fn is_printable(area: Area, stock: Stock) -> Bool {
  0 <= area.x < area.x + area.width <= stock.size.width
    and 0 <= area.y < area.y + area.height <= stock.size.height - stock.gripper
}

// No page leaves its paper or enters the gripper margin.
pub spec fn pages_are_printable(measures: Measures, placements: [Placement]) -> Bool {
  every at, placement in placements {
    is_printable(measures.areas[at], measures.sizes.stocks[placement.spot.plate.section])
  }
}

pub spec fn are_apart(a: Area, b: Area) -> Bool {
  a.x + a.width <= b.x or b.x + b.width <= a.x or a.y + a.height <= b.y or b.y + b.height <= a.y
}

pub spec fn no_pages_overlap(measures: Measures, placements: [Placement]) -> Bool {
  every b_at, b in placements {
    every a_at in 0..b_at {
      if placements[a_at].spot.plate == b.spot.plate {
        are_apart(measures.areas[a_at], measures.areas[b_at])
      }
    }
  }
}

// Returns the width and height, on the plate, of the place for a page whose top points to `head`.
pub spec fn place_size(head: Edge, sizes: Sizes, trimmed: [Edge]) -> (Int, Int) {
  allowance = sizes.allowance.units
  width = sizes.page.width.units
    + (if trimmed.has(:left) { allowance } else { 0 })
    + if trimmed.has(:right) { allowance } else { 0 }
  height = sizes.page.height.units
    + (if trimmed.has(:top) { allowance } else { 0 })
    + if trimmed.has(:bottom) { allowance } else { 0 }
  if head is :top | :bottom { (width, height) } else { (height, width) }
}

// Is true if this is the size of a grid of such places, with its gripper strips.
pub spec fn is_room_for(needs: Extent, grid: Grid, place: (Int, Int), stock: Stock) -> Bool {
  needs.width.units == place.0 * grid.columns
    and needs.height.units
      == place.1 * grid.rows
        + stock.gripper.units
        + if stock.turn == :tumble { stock.gripper.units } else { 0 }
}

pub spec fn fits(needs: Extent, stock: Stock) -> Bool {
  needs.width <= stock.size.width and needs.height <= stock.size.height
}

// Returns how much the knife takes off a place, at the border that ends up at this edge.
spec fn cut_off(edge: Edge, creep: Mm, sizes: Sizes, trimmed: [Edge]) -> Int {
  (if trimmed.has(edge) { sizes.allowance.units } else { 0 })
    + if edge == :right { creep.units } else { 0 }
}

// Is true if the rectangle is what trimming leaves of the place where the diagram has its page. The
// block is centered, and stands on the gripper margin, which tumbling brings to the top.
pub spec fn is_left_by_trimming(
  area: Area,
  placement: Placement,
  position: Int,
  grid: Grid,
  creep: Mm,
  sizes: Sizes,
  trimmed: [Edge],
) -> Bool {
  opaque

  spot = placement.spot
  stock = sizes.stocks.get(spot.plate.section) else return false
  (width, height) = place_size(placement.head, sizes, trimmed)
  block_top = if spot.plate.side == :back and stock.turn == :tumble {
    stock.gripper.units
  } else {
    stock.size.height.units - stock.gripper.units - height * grid.rows
  }

  top = cut_off(booklet_edge(placement, position, :top), creep, sizes, trimmed)
  right = cut_off(booklet_edge(placement, position, :right), creep, sizes, trimmed)
  bottom = cut_off(booklet_edge(placement, position, :bottom), creep, sizes, trimmed)
  left = cut_off(booklet_edge(placement, position, :left), creep, sizes, trimmed)
  block_left = area.x.units - left - width * spot.column
  2 * block_left + width * grid.columns == stock.size.width.units
    and area.y.units == block_top + height * spot.row + top
    and area.width.units == width - left - right
    and area.height.units == height - top - bottom
}

// Each page is just what trimming leaves of its place.
pub spec fn are_left_by_trimming(
  measures: Measures,
  placements: [Placement],
  grids: [Grid],
  trimmed: [Edge],
) -> Bool {
  sizes = measures.sizes
  measures.areas.size == placements.size and every at, placement in placements {
    grids.get(placement.spot.plate.section) is some(grid)
      and measures.creeps.get(at / 2) is some(creep)
      and is_left_by_trimming(measures.areas[at], placement, at, grid, creep, sizes, trimmed)
  }
}

// Is true if each section needs just the room for its block and strips, and its paper has that.
pub spec fn have_room(
  measures: Measures,
  placements: [Placement],
  grids: [Grid],
  trimmed: [Edge],
) -> Bool {
  sizes = measures.sizes
  every placement in placements {
    number = placement.spot.plate.section
    grids.get(number) is some(grid)
      and sizes.stocks.get(number) is some(stock)
      and measures.needs.get(number) is some(needs)
      and is_room_for(needs, grid, place_size(placement.head, sizes, trimmed), stock)
      and fits(needs, stock)
  }
}

// ---- Creep and the knife ----
// These need a size too. Both rest on how deep a spine fold lies.

// Is true if the leaves at these two positions are joined by a fold at the spine.
pub spec fn are_hinged(leaves: [Leaf], a: Int, b: Int) -> Bool {
  0 <= a < leaves.size
    and 0 <= b < leaves.size
    and binding.share_a_fold(leaves[a], leaves[b], :left)
}

pub spec fn thickness_of(leaf: Leaf, stocks: [Stock]) -> Int {
  if stocks.get(leaf.section) is some(stock) { stock.thickness.units } else { 0 }
}

// Adds up the spine folds that run from a leaf before position `before` to one at `from` or later.
pub spec fn thickness_across(leaves: [Leaf], stocks: [Stock], before: Int, from: Int) -> Int {
  claim result >= 0

  if not (0 < before <= leaves.size) { return 0 }

  is_across = any other in from..leaves.size { are_hinged(leaves, before - 1, other) }
  thickness_across(leaves, stocks, before - 1, from)
    + if is_across { thickness_of(leaves[before - 1], stocks) } else { 0 }
}

// How far in a leaf's spine fold lies: the thickness of the spine folds with an end on each side of
// the leaf.
pub spec fn spine_depth(at: Int, leaves: [Leaf], stocks: [Stock]) -> Int {
  thickness_across(leaves, stocks, at, at + 1)
}

// How much a leaf loses at its outer edge.
pub spec fn creep_at(at: Int, leaves: [Leaf], stocks: [Stock], trimmed: [Edge]) -> Int {
  has_creep = trimmed.has(:right) and not trimmed.has(:left)
  if has_creep { spine_depth(at, leaves, stocks) } else { 0 }
}

pub spec fn has_the_creeps_of(measures: Measures, leaves: [Leaf], trimmed: [Edge]) -> Bool {
  measures.creeps.size == leaves.size and every at, creep in measures.creeps {
    creep.units == creep_at(at, leaves, measures.sizes.stocks, trimmed)
  }
}

// How far in a leaf's fold at this edge lies.
pub spec fn depth_at(at: Int, edge: Edge, leaves: [Leaf], stocks: [Stock]) -> Int {
  if edge == :left { spine_depth(at, leaves, stocks) } else { 0 }
}

// Is true if cutting this much off each trimmed edge gets past every fold there.
pub spec fn cuts_every_fold(cut: Int, leaves: [Leaf], stocks: [Stock], trimmed: [Edge]) -> Bool {
  every at, leaf in leaves {
    every edge: Edge {
      if trimmed.has(edge) and leaf.has_fold(edge) { cut > depth_at(at, edge, leaves, stocks) }
    }
  }
}

// Is true if the two don't even touch.
pub spec fn have_a_gap(a: Area, b: Area) -> Bool {
  a.x + a.width < b.x or b.x + b.width < a.x or a.y + a.height < b.y or b.y + b.height < a.y
}

// Is true if the two are neighbors on a plate, and the fold between them is at a trimmed edge.
pub spec fn meet_at_a_trimmed_edge(a: Placement, a_at: Int, b: Placement, trimmed: [Edge]) -> Bool {
  any border: Edge {
    is_beside(a.spot, b.spot, border) and trimmed.has(booklet_edge(a, a_at, border))
  }
}

// Where the knife has to part two pages, there's paper between them for it to take.
pub spec fn the_knife_has_paper(
  measures: Measures,
  placements: [Placement],
  trimmed: [Edge],
) -> Bool {
  every a_at, a in placements {
    every b_at, b in placements {
      if meet_at_a_trimmed_edge(a, a_at, b, trimmed) {
        have_a_gap(measures.areas[a_at], measures.areas[b_at])
      }
    }
  }
}

// ---- A bleed ----

pub spec fn covers(outer: Area, inner: Area) -> Bool {
  outer.x <= inner.x
    and outer.y <= inner.y
    and inner.x + inner.width <= outer.x + outer.width
    and inner.y + inner.height <= outer.y + outer.height
}

// The rectangle that a page is printed in covers the whole finished page.
pub spec fn bleeds_cover_their_pages(
  printed: [Area?],
  finished: [Area],
  placements: [Placement],
) -> Bool {
  every at, placement in placements {
    placement.page is none or printed[at] is some(area) and covers(area, finished[at])
  }
}

spec fn bleed_at(edge: Edge, bleed: Length, trimmed: [Edge]) -> Int {
  if trimmed.has(edge) { bleed.units } else { 0 }
}

// Is true if `printed` runs past `finished` by the bleed at the borders that are trimmed, and stops
// with it at the others.
pub spec fn is_grown(
  printed: Area,
  finished: Area,
  placement: Placement,
  position: Int,
  bleed: Length,
  trimmed: [Edge],
) -> Bool {
  top = bleed_at(booklet_edge(placement, position, :top), bleed, trimmed)
  right = bleed_at(booklet_edge(placement, position, :right), bleed, trimmed)
  bottom = bleed_at(booklet_edge(placement, position, :bottom), bleed, trimmed)
  left = bleed_at(booklet_edge(placement, position, :left), bleed, trimmed)
  printed.x.units == finished.x.units - left
    and printed.y.units == finished.y.units - top
    and printed.width.units == finished.width.units + left + right
    and printed.height.units == finished.height.units + top + bottom
}

// Is true if each page is printed in its grown rectangle, and nothing is printed on a blank.
pub spec fn are_grown(
  printed: [Area?],
  finished: [Area],
  placements: [Placement],
  bleed: Length,
  trimmed: [Edge],
) -> Bool {
  printed.size == placements.size
    and finished.size == placements.size
    and every at, placement in placements {
      (printed[at] is none) == (placement.page is none)
        and if printed[at] is some(area) {
          is_grown(area, finished[at], placement, at, bleed, trimmed)
        }
    }
}

// With their bleeds, a leaf's two pages still cover exactly the same piece of paper.
pub spec fn bleeds_back_each_other(
  printed: [Area?],
  stocks: [Stock],
  placements: [Placement],
) -> Bool {
  every leaf in 0..placements.size / 2 {
    if printed[2 * leaf] is some(front) and printed[2 * leaf + 1] is some(back) {
      stock = stocks[placements[2 * leaf].spot.plate.section]
      are_the_same_paper(front, back, stock)
    }
  }
}

// No bleed leaves its paper or enters the gripper margin.
pub spec fn bleeds_are_printable(
  printed: [Area?],
  stocks: [Stock],
  placements: [Placement],
) -> Bool {
  every at, placement in placements {
    if printed[at] is some(area) { is_printable(area, stocks[placement.spot.plate.section]) }
  }
}

// No bleed overlaps another page, that page's bleed, or a blank.
pub spec fn no_bleeds_overlap(printed: [Area?], finished: [Area], placements: [Placement]) -> Bool {
  every b_at, b in placements {
    every a_at in 0..b_at {
      if placements[a_at].spot.plate == b.spot.plate {
        are_apart(printed[a_at] else finished[a_at], printed[b_at] else finished[b_at])
      }
    }
  }
}

pub spec fn is_on_the_paper(area: Area, stock: Stock) -> Bool {
  0 <= area.x
    and 0 <= area.y
    and area.x + area.width <= stock.size.width
    and area.y + area.height <= stock.size.height
}
