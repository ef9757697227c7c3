// Tracing each face of the booklet back to its place on the flat sheets.
part proofs/placing

import ./binding { Leaf }
import ./gathering { comes_from, from_section, is_cut_from, is_made_of }
import ./layout { Layout, Placement, Plate, Spot }
import ./paging { Hand, Page }
import ./paper { Cell, Edge, Folded, Grid }
import ./press { Turn }
import ./rules

// Is true if the placement is on this face of the leaf, which is its front at an even position.
pub spec fn is_face_of(placement: Placement, leaf: Leaf, position: Int, turns: [Turn]) -> Bool {
  spot = placement.spot
  turn = turns.get(leaf.section) else return false
  pose = leaf.layer.pose
  spot.plate.section == leaf.section
    and (spot.plate.side == pose.up) == (position % 2 == 0)
    and is_at(leaf.layer.cell, spot, leaf.grid, turn)
    and placement.head == if spot.plate.side == :front { pose.head } else { turn.moves(pose.head) }
}

// Is true if the spot is on one side or the other of this cell.
spec fn is_at(cell: Cell, spot: Spot, grid: Grid, turn: Turn) -> Bool {
  match (spot.plate.side, turn) {
    (:front, _) => cell.column == spot.column and cell.row == spot.row
    (:back, :like_a_page) => cell.column == grid.columns - 1 - spot.column and cell.row == spot.row
    (:back, :tumble) => cell.column == spot.column and cell.row == grid.rows - 1 - spot.row
  }
}

// Is true if the layout is on these sheets, and goes through the faces of these leaves in order.
pub spec fn is_traced(layout: Layout, leaves: [Leaf], sheets: [Folded]) -> Bool {
  layout.grids == sheets.map(sheet => sheet.grid)
    and layout.turns.size == sheets.size
    and layout.placements.size == 2 * leaves.size
    and every at, placement in layout.placements {
      is_face_of(placement, leaves[at / 2], at, layout.turns)
    }
}

fn place(page: Page?, leaf: Leaf, hand: Hand, turn: Turn) -> Placement {
  cell = leaf.layer.cell
  pose = leaf.layer.pose
  plate = Plate {
    section: leaf.section,
    side: if hand == :recto { pose.up } else { pose.up.other() },
  }

  match plate.side {
    :front => Placement {
      page,
      spot: Spot { plate, column: cell.column, row: cell.row },
      head: pose.head,
    }
    :back => {
      spot = match turn {
        :like_a_page => Spot { plate, column: leaf.grid.columns - 1 - cell.column, row: cell.row }
        :tumble => Spot { plate, column: cell.column, row: leaf.grid.rows - 1 - cell.row }
      }

      Placement { page, spot, head: turn.moves(pose.head) }
    }
  }
}

pub fn place_all(pages: [Page?], leaves: [Leaf], turns: [Turn]) -> List<Placement> {
  require pages.size == 2 * leaves.size

  List.filled_by(pages.size, at => {
    leaf = leaves[at / 2]
    place(pages[at], leaf, paging.hand_at(at), turns[leaf.section])
  })
}
