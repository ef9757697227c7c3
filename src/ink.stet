// Working out the rectangle that each page is printed in, when the plan has a bleed, and checking
// that there's room for it.
import ./layout { Area, Placement, Plate }
import ./paper { Edge, Pose }
import ./press { Length, Stock }
import ./rules

// Returns the finished page at this position, grown by the bleed at each trimmed edge.
fn grown(finished: Area, head: Edge, position: Size, bleed: Length, trimmed: [Edge]) -> Area {
  claim every placement: Placement {
    if placement.head == head {
      rules.is_grown(result, finished, placement, position, bleed, trimmed)
    }
  }

  // A verso is seen from behind its leaf, so it has the booklet's left edge on its right.
  pose = Pose { up: if position % 2 == 0 { :front } else { :back }, head }
  var area = finished
  for edge in Edge.all {
    if trimmed.has(edge) { area = area.without(pose.sheet_edge(edge), -bleed) }
  }

  area
}

// Returns a rectangle for each placement, or none for a blank. `finished` has the trimmed pages.
pub fn printed_areas(
  bleed: Length,
  trimmed: [Edge],
  placements: [Placement],
  finished: [Area],
) -> List<Area?> {
  proved require finished.size == placements.size
  claim rules.are_grown(result, finished, placements, bleed, trimmed)

  List.filled_by(placements.size, at => {
    _ = try placements[at].page
    grown(finished[at], placements[at].head, at, bleed, trimmed)
  })
}

// Rectangles that only touch don't overlap.
fn overlap(a: Area, b: Area) -> Bool {
  a.x < b.x + b.width and b.x < a.x + a.width and a.y < b.y + b.height and b.y < a.y + a.height
}

// Each holds positions in the booklet.
pub type Clash =
  | off_the_paper(at: Size)
  | in_the_gripper(at: Size)
  | overlap(earlier: Size, at: Size)

// Fails at the first position that has no room. A blank takes up just its finished rectangle.
pub fn check_room(stocks: [Stock], placements: [Placement], finished: [Area], printed: [Area?]) {
  proved require finished.size == placements.size, printed.size == placements.size
  proved require every placement in placements { placement.spot.plate.section < stocks.size }

  spec taken = range_list(0, placements.size).map(at => printed[at] else finished[at])
  claim if succeeds {
    every at, placement in placements {
      stock = stocks[placement.spot.plate.section]
      if taken[at].width > 0 and taken[at].height > 0 { rules.is_printable(taken[at], stock) }
    }
  }

  claim if succeeds { rules.no_bleeds_overlap(printed, finished, placements) }

  // A bleed is refused only for a clash that's really there.
  claim if fails Clash.off_the_paper(at) {
    at < placements.size
      and not rules.is_on_the_paper(taken[at], stocks[placements[at].spot.plate.section])
  }

  claim if fails Clash.in_the_gripper(at) {
    at < placements.size
      and rules.is_on_the_paper(taken[at], stocks[placements[at].spot.plate.section])
      and not rules.is_printable(taken[at], stocks[placements[at].spot.plate.section])
  }

  claim if fails Clash.overlap(earlier, at) {
    earlier < at < placements.size
      and placements[earlier].spot.plate == placements[at].spot.plate
      and not rules.are_apart(taken[earlier], taken[at])
  }

  var on_plates = Map<Plate, List<Size>>()
  for at, placement in placements {
    invariant every plate, positions in on_plates {
      every done in positions { done < at and placements[done].spot.plate == plate }
    }

    invariant every done in 0..at {
      on_plates.get(placements[done].spot.plate) is some(positions) and positions.has(done)
    }

    area = printed[at] else finished[at]
    stock = stocks[placement.spot.plate.section]
    (right, bottom) = (area.x + area.width, area.y + area.height)
    if area.x < 0 or area.y < 0 or right > stock.size.width or bottom > stock.size.height {
      fail Clash.off_the_paper(at)
    }

    if bottom > stock.size.height - stock.gripper { fail Clash.in_the_gripper(at) }

    // Neighbors along an edge aren't enough: two pages can meet corner to corner between blanks.
    edit on_plate = on_plates.get_or_insert(placement.spot.plate, [])
    for earlier in on_plate {
      if overlap(printed[earlier] else finished[earlier], area) { fail Clash.overlap(earlier, at) }
    }

    on_plate.push(at)
  }
}
