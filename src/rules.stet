// The rules that `impose` claims of a finished layout. They look only at the plates, and use none
// of the code that folds or places, so that a slip there can't change them too.
import ./impose { Layout, Placement, Spot }
import ./paper { Edge }

// Is true if the place is on one of the sheets.
pub spec fn is_on_a_sheet(layout: Layout, spot: Spot) -> Bool {
  layout.grids.get(spot.plate.section) is some(grid)
    and 0 <= spot.column < grid.columns
    and 0 <= spot.row < grid.rows
}

// Is true if the two are printed on the same piece of paper, with their heads at the same edge of
// it. Turning a sheet like a page swaps its left and right, and tumbling swaps its top and bottom.
pub spec fn are_back_to_back(layout: Layout, a: Placement, b: Placement) -> Bool {
  a.spot.plate.section == b.spot.plate.section
    and a.spot.plate.side != b.spot.plate.side
    and layout.grids.get(a.spot.plate.section) is some(grid)
    and layout.turns.get(a.spot.plate.section) is some(turn)
    and match turn {
      :like_a_page => a.spot.column + b.spot.column == grid.columns - 1
        and a.spot.row == b.spot.row
        and (a.head, b.head) is (:top, :top)
          | (:bottom, :bottom)
          | (:left, :right)
          | (:right, :left)
      :tumble => a.spot.column == b.spot.column
        and a.spot.row + b.spot.row == grid.rows - 1
        and (a.head, b.head) is (:top, :bottom)
          | (:bottom, :top)
          | (:left, :left)
          | (:right, :right)
    }
}

// Is true if `b` is the next place to `a` on the same plate, toward this edge of the plate.
pub spec fn is_beside(a: Spot, b: Spot, toward: Edge) -> Bool {
  a.plate == b.plate and match toward {
    :top => b.column == a.column and b.row == a.row - 1
    :right => b.column == a.column + 1 and b.row == a.row
    :bottom => b.column == a.column and b.row == a.row + 1
    :left => b.column == a.column - 1 and b.row == a.row
  }
}

// Returns the edge of the booklet at which this border of a page's place ends up. A page at an even
// position is a recto, with the spine on its left, and a verso has the spine on its right.
pub spec fn booklet_edge(placement: Placement, position: Int, border: Edge) -> Edge {
  match (Int(border) - Int(placement.head) + 4) % 4 {
    0 => :top
    1 => if position % 2 == 0 { :right } else { :left }
    2 => :bottom
    else => if position % 2 == 0 { :left } else { :right }
  }
}

// Is true unless the two places are neighbors on a plate, and so one piece of paper, and the border
// between them is neither in the spine nor trimmed off.
pub spec fn are_parted(a: Placement, a_at: Int, b: Placement, trimmed: [Edge]) -> Bool {
  every border: Edge {
    edge = booklet_edge(a, a_at, border)
    if is_beside(a.spot, b.spot, border) { edge == :left or trimmed.has(edge) }
  }
}

// Is true unless the two are neighbors on a plate that no fold could bring into their positions.
// They have to be a recto and a verso, and meet head to head, foot to foot or side to same side.
pub spec fn meet_at_a_fold(a: Placement, a_at: Int, b: Placement, b_at: Int) -> Bool {
  every a_border: Edge {
    every b_border: Edge {
      if is_beside(a.spot, b.spot, a_border) and is_beside(b.spot, a.spot, b_border) {
        a_at % 2 != b_at % 2 and booklet_edge(a, a_at, a_border) == booklet_edge(b, b_at, b_border)
      }
    }
  }
}

// Is true if the sheet goes on past the page's spine edge, so that there's a fold to hold it by.
pub spec fn hangs_from_the_spine(layout: Layout, placement: Placement, position: Int) -> Bool {
  spot = placement.spot
  layout.grids.get(spot.plate.section) is some(grid) and every border: Edge {
    if booklet_edge(placement, position, border) == :left {
      match border {
        :top => spot.row > 0
        :right => spot.column < grid.columns - 1
        :bottom => spot.row < grid.rows - 1
        :left => spot.column > 0
      }
    }
  }
}
