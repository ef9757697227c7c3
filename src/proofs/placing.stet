// Why the rules about a layout's plates follow from those about its leaves.
part of placing

spec fn holds(leaf: Leaf, spot: Spot, turns: [Turn]) -> Bool {
  leaf.section == spot.plate.section
    and turns.get(leaf.section) is some(turn)
    and is_at(leaf.layer.cell, spot, leaf.grid, turn)
}

proof fn one_face_is_on_each_side(
  placements: [Placement],
  leaves: [Leaf],
  turns: [Turn],
  spot: Spot,
  count: Int,
) {
  require placements.size == 2 * leaves.size, 0 <= count <= leaves.size
  require every at, placement in placements { is_face_of(placement, leaves[at / 2], at, turns) }

  claim placements[..2 * count].count(placement => placement.spot == spot)
    == leaves[..count].count(leaf => holds(leaf, spot, turns))

  if count > 0 {
    one_face_is_on_each_side(placements, leaves, turns, spot, count - 1)
  }
}

pub proof fn each_place_is_used_once(layout: Layout, leaves: [Leaf], sheets: [Folded], spot: Spot) {
  require is_made_of(leaves, sheets), is_traced(layout, leaves, sheets)

  claim layout.placements.count(placement => placement.spot == spot)
    == Int(rules.is_on_a_sheet(layout, spot))

  one_face_is_on_each_side(layout.placements, leaves, layout.turns, spot, leaves.size)
  if rules.is_on_a_sheet(layout, spot) {
    spec sheet = sheets[spot.plate.section]
    spec cell = match (spot.plate.side, layout.turns[spot.plate.section]) {
      (:front, _) => Cell { column: spot.column, row: spot.row }
      (:back, :like_a_page) => Cell { column: sheet.grid.columns - 1 - spot.column, row: spot.row }
      (:back, :tumble) => Cell { column: spot.column, row: sheet.grid.rows - 1 - spot.row }
    }

    spec own = from_section(leaves, spot.plate.section)
    prove is_cut_from(own, spot.plate.section, sheet)
    prove own.count(leaf => holds(leaf, spot, layout.turns))
      == sheet.layers.count(layer => layer.cell == cell)
  }
}

spec fn is_trimmed(leaf: Leaf, trimmed: [Edge]) -> Bool {
  (every edge: Edge {
    edge == :left or trimmed.has(edge) or not leaf.has_fold(edge)
  }) and (trimmed.has(:left) or leaf.has_fold(:left))
}

// A page's border on its plate is the same edge of the paper as the one that trimming looks at.
proof fn borders_are_edges(
  placement: Placement,
  position: Int,
  leaf: Leaf,
  turns: [Turn],
  border: Edge,
) {
  require position >= 0, is_face_of(placement, leaf, position, turns)

  claim leaf.layer.pose.sheet_edge(rules.booklet_edge(placement, position, border))
    == if placement.spot.plate.side == :front { border } else { turns[leaf.section].moves(border) }
}

pub proof fn neighbors_share_a_fold(
  layout: Layout,
  leaves: [Leaf],
  sheets: [Folded],
  a_at: Int,
  b_at: Int,
  border: Edge,
) {
  require is_made_of(leaves, sheets), is_traced(layout, leaves, sheets)
  require 0 <= a_at < layout.placements.size, 0 <= b_at < layout.placements.size
  require rules.is_beside(layout.placements[a_at].spot, layout.placements[b_at].spot, border)

  spec edge = rules.booklet_edge(layout.placements[a_at], a_at, border)
  claim leaves[a_at / 2].has_fold(edge)
  claim a_at % 2 != b_at % 2
  claim edge == rules.booklet_edge(layout.placements[b_at], b_at, border.opposite())

  spec a = leaves[a_at / 2]
  spec b = leaves[b_at / 2]

  // Both are layers of one folded sheet, so Folded's claim that nothing is torn applies to them.
  prove comes_from(a, sheets) and comes_from(b, sheets)
  borders_are_edges(layout.placements[a_at], a_at, a, layout.turns, border)
  prove a.layer.runs_on_to(b.layer.cell, edge)
  prove b.layer.pose == a.layer.pose.turned_over(edge)
}

pub proof fn every_fold_is_found(
  layout: Layout,
  leaves: [Leaf],
  sheets: [Folded],
  trimmed: [Edge],
) {
  require is_made_of(leaves, sheets), is_traced(layout, leaves, sheets)
  require every leaf in leaves { is_trimmed(leaf, trimmed) }

  claim every a_at, a in layout.placements {
    every b_at, b in layout.placements {
      rules.are_parted(a, a_at, b, trimmed) and rules.meet_at_a_fold(a, a_at, b, b_at)
    }
  } by {
    prove every border: Edge {
      if rules.is_beside(a.spot, b.spot, border) {
        edge = rules.booklet_edge(a, a_at, border)
        leaves[a_at / 2].has_fold(edge)
          and a_at % 2 != b_at % 2
          and edge == rules.booklet_edge(b, b_at, border.opposite())
      }
    } by {
      neighbors_share_a_fold(layout, leaves, sheets, a_at, b_at, border)
    }
  }

  claim every at, placement in layout.placements {
    trimmed.has(:left) or rules.hangs_from_the_spine(layout, placement, at)
  }
}
