// Why pages that are cut from their own places stay on the paper, and off one another.
part of impose

// Along a row or a column, a place ends before any later one begins.
proof fn places_are_in_order(size: Int, place: Int, later: Int) {
  require size >= 0, place < later

  claim size * place + size <= size * later
}

proof fn a_page_is_printable(
  area: Area,
  placement: Placement,
  position: Int,
  grid: Grid,
  creep: Mm,
  needs: Extent,
  sizes: Sizes,
  trimmed: [Edge],
) {
  require rules.is_left_by_trimming(area, placement, position, grid, creep, sizes, trimmed)
  require 0 <= placement.spot.column < grid.columns, 0 <= placement.spot.row < grid.rows
  require 0 <= creep < sizes.page.width

  spec stock = sizes.stocks[placement.spot.plate.section]
  spec place = rules.place_size(placement.head, sizes, trimmed)

  require rules.is_room_for(needs, grid, place, stock), rules.fits(needs, stock)

  claim rules.is_printable(area, stock)

  places_are_in_order(place.0, placement.spot.column, grid.columns)
  places_are_in_order(place.1, placement.spot.row, grid.rows)
}

proof fn pages_are_apart(
  areas: (Area, Area),
  placements: (Placement, Placement),
  positions: (Int, Int),
  creeps: (Mm, Mm),
  grid: Grid,
  sizes: Sizes,
  trimmed: [Edge],
) {
  spec a = placements.0
  spec b = placements.1

  require rules.is_left_by_trimming(areas.0, a, positions.0, grid, creeps.0, sizes, trimmed)
  require rules.is_left_by_trimming(areas.1, b, positions.1, grid, creeps.1, sizes, trimmed)
  require a.spot.plate == b.spot.plate,
    a.spot != b.spot,
    a.head.is_vertical() == b.head.is_vertical()
  require creeps.0 >= 0, creeps.1 >= 0

  claim rules.are_apart(areas.0, areas.1)

  spec place = rules.place_size(a.head, sizes, trimmed)
  prove place == rules.place_size(b.head, sizes, trimmed)
  if a.spot.column != b.spot.column {
    places_are_in_order(
      place.0,
      min(a.spot.column, b.spot.column),
      max(a.spot.column, b.spot.column),
    )
  } else {
    places_are_in_order(place.1, min(a.spot.row, b.spot.row), max(a.spot.row, b.spot.row))
  }
}

proof fn pages_keep_clear(
  layout: Layout,
  measures: Measures,
  leaves: [Leaf],
  sheets: [Folded],
  sizes: Sizes,
  trimmed: [Edge],
) {
  require is_made_of(leaves, sheets), is_traced(layout, leaves, sheets)
  require sizes.stocks.size == sheets.size
  require every spot: Spot {
    layout.placements.count(placement => placement.spot == spot) <= 1
  }

  require measures.creeps.size == leaves.size,
    every creep in measures.creeps { 0 <= creep < sizes.page.width }
  require rules.are_left_by_trimming(measures, layout.placements, layout.grids, sizes, trimmed)
  require rules.have_room(measures, layout.placements, layout.grids, sizes, trimmed)

  claim every at, placement in layout.placements {
    rules.is_printable(measures.areas[at], sizes.stocks[placement.spot.plate.section])
  } by {
    spec number = placement.spot.plate.section
    prove comes_from(leaves[at / 2], sheets)
    a_page_is_printable(
      measures.areas[at],
      placement,
      at,
      layout.grids[number],
      measures.creeps[at / 2],
      measures.needs[number],
      sizes,
      trimmed,
    )
  }

  claim every b_at, b in layout.placements {
    every a_at in 0..b_at {
      if layout.placements[a_at].spot.plate == b.spot.plate {
        rules.are_apart(measures.areas[a_at], measures.areas[b_at])
      }
    }
  } by {
    spec a = layout.placements[a_at]
    if a.spot == b.spot {
      two_are_counted(layout.placements, a_at, b_at, other => other.spot == b.spot)
    }

    prove comes_from(leaves[a_at / 2], sheets) and comes_from(leaves[b_at / 2], sheets)
    prove leaves[a_at / 2].layer.lies_like(leaves[b_at / 2].layer)
    pages_are_apart(
      (measures.areas[a_at], measures.areas[b_at]),
      (a, b),
      (a_at, b_at),
      (measures.creeps[a_at / 2], measures.creeps[b_at / 2]),
      layout.grids[a.spot.plate.section],
      sizes,
      trimmed,
    )
  }
}
