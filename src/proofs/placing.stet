// Why the rules about a layout's plates follow from those about its leaves.
part of impose

// Is true if the placement is on this face of the leaf, which is its front at an even position.
spec fn is_face_of(placement: Placement, leaf: Leaf, position: Int) -> Bool {
  spot = placement.spot
  pose = leaf.layer.pose
  spot.plate.section == leaf.section
    and (spot.plate.side == pose.up) == (position % 2 == 0)
    and is_at(leaf.layer.cell, spot, leaf.grid)
    and placement.head
      == if spot.plate.side == :front { pose.head } else { pose.head.from_behind() }
}

spec fn is_at(cell: Cell, spot: Spot, grid: Grid) -> Bool {
  cell.row == spot.row
    and cell.column
      == if spot.plate.side == :front { spot.column } else { grid.columns - 1 - spot.column }
}

spec fn is_traced(layout: Layout, leaves: [Leaf], sheets: [Folded]) -> Bool {
  layout.grids == sheets.map(sheet => sheet.grid)
    and layout.placements.size == 2 * leaves.size
    and every at, placement in layout.placements { is_face_of(placement, leaves[at / 2], at) }
}

spec fn holds(leaf: Leaf, spot: Spot) -> Bool {
  leaf.section == spot.plate.section and is_at(leaf.layer.cell, spot, leaf.grid)
}

proof fn one_face_is_on_each_side(placements: [Placement], leaves: [Leaf], spot: Spot, count: Int) {
  require placements.size == 2 * leaves.size, 0 <= count <= leaves.size
  require every at, placement in placements { is_face_of(placement, leaves[at / 2], at) }

  claim placements[..2 * count].count(placement => placement.spot == spot)
    == leaves[..count].count(leaf => holds(leaf, spot))

  if count > 0 {
    one_face_is_on_each_side(placements, leaves, spot, count - 1)
    spec front = placements[2 * count - 2]
    spec back = placements[2 * count - 1]
    prove is_face_of(front, leaves[count - 1], 0) and is_face_of(back, leaves[count - 1], 1)
    prove placements[..2 * count] == placements[..2 * count - 2] + [front, back]
  }
}

proof fn each_place_is_used_once(layout: Layout, leaves: [Leaf], sheets: [Folded], spot: Spot) {
  require is_made_of(leaves, sheets), is_traced(layout, leaves, sheets)

  claim layout.placements.count(placement => placement.spot == spot)
    == Int(rules.is_on_a_sheet(layout, spot))

  one_face_is_on_each_side(layout.placements, leaves, spot, leaves.size)
  prove layout.placements.count(placement => placement.spot == spot)
    == leaves.count(leaf => holds(leaf, spot))
  if rules.is_on_a_sheet(layout, spot) {
    spec sheet = sheets[spot.plate.section]
    spec column = if spot.plate.side == :front {
      spot.column
    } else {
      sheet.grid.columns - 1 - spot.column
    }

    spec cell = Cell { column, row: spot.row }
    spec own = from_section(leaves, spot.plate.section)
    prove leaves.count(leaf => holds(leaf, spot)) == own.count(leaf => holds(leaf, spot))
    prove is_cut_from(own, spot.plate.section, sheet)
    prove own.count(leaf => holds(leaf, spot)) == sheet.layers.count(layer => layer.cell == cell)
  } else {
    prove every leaf in leaves { not holds(leaf, spot) }
  }
}
