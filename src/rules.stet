// The rules that `impose` claims of a finished layout. They look only at the plates, and use none
// of the code that folds or places, so that a slip there can't change them too.
import ./impose { Layout, Placement, Spot }

// Is true if the place is on one of the sheets.
pub spec fn is_on_a_sheet(layout: Layout, spot: Spot) -> Bool {
  layout.grids.get(spot.plate.section) is some(grid)
    and 0 <= spot.column < grid.columns
    and 0 <= spot.row < grid.rows
}

// Is true if the two are printed on the same piece of paper, with their heads at the same edge of
// it. Seen from behind, a sheet's left and right change places.
pub spec fn are_back_to_back(layout: Layout, a: Placement, b: Placement) -> Bool {
  a.spot.plate.section == b.spot.plate.section
    and a.spot.plate.side != b.spot.plate.side
    and layout.grids.get(a.spot.plate.section) is some(grid)
    and a.spot.column + b.spot.column == grid.columns - 1
    and a.spot.row == b.spot.row
    and (a.head, b.head) is (:top, :top) | (:bottom, :bottom) | (:left, :right) | (:right, :left)
}
