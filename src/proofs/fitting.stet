// Why pages that are cut from their own places stay on the paper, and off one another.
part of impose

// Both places are the same size, so different columns or rows put one wholly beyond the other.
proof fn pages_are_apart(
  areas: (Area, Area),
  placements: (Placement, Placement),
  positions: (Int, Int),
  creeps: (Mm, Mm),
  grid: Grid,
  sizes: Sizes,
  trimmed: [Edge],
) {
  spec a = placements.0
  spec b = placements.1

  require rules.is_left_by_trimming(areas.0, a, positions.0, grid, creeps.0, sizes, trimmed)
  require rules.is_left_by_trimming(areas.1, b, positions.1, grid, creeps.1, sizes, trimmed)
  require a.spot.plate == b.spot.plate,
    a.spot != b.spot,
    a.head.is_vertical() == b.head.is_vertical()
  require creeps.0 >= 0, creeps.1 >= 0

  claim rules.are_apart(areas.0, areas.1)
  claim if sizes.allowance > 0 and rules.meet_at_a_trimmed_edge(a, positions.0, b, trimmed) {
    rules.have_a_gap(areas.0, areas.1)
  }

  spec place = rules.place_size(a.head, sizes, trimmed)
  prove place == rules.place_size(b.head, sizes, trimmed)
}

proof fn pages_keep_clear(
  layout: Layout,
  measures: Measures,
  leaves: [Leaf],
  sheets: [Folded],
  trimmed: [Edge],
) {
  spec sizes = measures.sizes

  require is_made_of(leaves, sheets), is_traced(layout, leaves, sheets)
  require sizes.stocks.size == sheets.size
  require every spot: Spot {
    layout.placements.count(placement => placement.spot == spot) <= 1
  }

  require measures.creeps.size == leaves.size,
    every creep in measures.creeps { 0 <= creep < sizes.page.width }
  require rules.are_left_by_trimming(measures, layout.placements, layout.grids, trimmed)
  require rules.have_room(measures, layout.placements, layout.grids, trimmed)

  claim every at, placement in layout.placements {
    rules.is_printable(measures.areas[at], sizes.stocks[placement.spot.plate.section])
  } by {
    prove comes_from(leaves[at / 2], sheets)
  }

  claim every b_at, b in layout.placements {
    every a_at in 0..b_at {
      if layout.placements[a_at].spot.plate == b.spot.plate {
        rules.are_apart(measures.areas[a_at], measures.areas[b_at])
      }
    }
  } by {
    spec a = layout.placements[a_at]
    prove leaves[a_at / 2].layer.lies_like(leaves[b_at / 2].layer)
    pages_are_apart(
      (measures.areas[a_at], measures.areas[b_at]),
      (a, b),
      (a_at, b_at),
      (measures.creeps[a_at / 2], measures.creeps[b_at / 2]),
      layout.grids[a.spot.plate.section],
      sizes,
      trimmed,
    )
  }
}

// Neighbors share a fold, so if that's trimmed, the allowance isn't 0, and each of them loses it.
proof fn the_knife_has_paper_to_take(
  layout: Layout,
  measures: Measures,
  leaves: [Leaf],
  sheets: [Folded],
  trimmed: [Edge],
) {
  spec sizes = measures.sizes

  require is_made_of(leaves, sheets), is_traced(layout, leaves, sheets)
  require every creep in measures.creeps { creep >= 0 }
  require rules.are_left_by_trimming(measures, layout.placements, layout.grids, trimmed)
  require rules.cuts_every_fold(sizes.allowance.units, leaves, sizes.stocks, trimmed)

  claim every a_at, a in layout.placements {
    every b_at, b in layout.placements {
      if rules.meet_at_a_trimmed_edge(a, a_at, b, trimmed) {
        rules.have_a_gap(measures.areas[a_at], measures.areas[b_at])
      }
    }
  } by {
    prove every border: Edge {
      if rules.is_beside(a.spot, b.spot, border)
          and trimmed.has(rules.booklet_edge(a, a_at, border)) {
        rules.have_a_gap(measures.areas[a_at], measures.areas[b_at])
      }
    } by {
      placing.neighbors_share_a_fold(layout, leaves, sheets, a_at, b_at, border)
      pages_are_apart(
        (measures.areas[a_at], measures.areas[b_at]),
        (a, b),
        (a_at, b_at),
        (measures.creeps[a_at / 2], measures.creeps[b_at / 2]),
        layout.grids[a.spot.plate.section],
        sizes,
        trimmed,
      )
    }
  }
}

// A leaf's two pages grow at the same edges of the paper, so their bleeds stay back to back.
proof fn bleeds_follow_their_pages(
  layout: Layout,
  measures: Measures,
  printed: [Area?],
  bleed: Length,
  trimmed: [Edge],
) {
  spec stocks = measures.sizes.stocks

  require layout.turns == stocks.map(stock => stock.turn)
  require rules.has_consecutive_pages_back_to_back(layout)
  require rules.are_grown(printed, measures.areas, layout.placements, bleed, trimmed)
  require rules.pages_back_each_other(measures, layout.placements)

  claim rules.bleeds_cover_their_pages(printed, measures.areas, layout.placements)
  claim rules.bleeds_back_each_other(printed, stocks, layout.placements)
}
