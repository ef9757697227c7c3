// Working out the rectangle that each page is printed in, when the plan has a bleed, and checking
// that there's room for it.
import ./impose { Placement, Plate }
import ./measure { Area }
import ./paper { Edge, Pose }
import ./press { Length, Stock }

// Returns the finished page at this position, grown by the bleed at each trimmed edge.
fn grown(finished: Area, head: Edge, position: Size, bleed: Length, trimmed: [Edge]) -> Area {
  // A verso is seen from behind its leaf, so it has the booklet's left edge on its right.
  pose = Pose { up: if position % 2 == 0 { :front } else { :back }, head }
  var area = finished
  for edge in Edge.all {
    if trimmed.has(edge) { area = area.without(pose.sheet_edge(edge), -bleed) }
  }

  area
}

// Returns a rectangle for each placement, or none for a blank. `finished` has the trimmed pages.
pub fn printed_areas(
  bleed: Length,
  trimmed: [Edge],
  placements: [Placement],
  finished: [Area],
) -> List<Area?> {
  List.filled_by(placements.size, at => {
    _ = try placements[at].page
    grown(finished[at], placements[at].head, at, bleed, trimmed)
  })
}

// Rectangles that only touch don't overlap.
fn overlap(a: Area, b: Area) -> Bool {
  max(a.x, b.x) < min(a.x + a.width, b.x + b.width)
    and max(a.y, b.y) < min(a.y + a.height, b.y + b.height)
}

// Each holds positions in the booklet.
pub type Clash =
  | off_the_paper(at: Size)
  | in_the_gripper(at: Size)
  | overlap(earlier: Size, at: Size)

// Fails at the first position that has no room. A blank takes up just its finished rectangle.
pub fn check_room(stocks: [Stock], placements: [Placement], finished: [Area], printed: [Area?]) {
  var on_plates = Map<Plate, List<Size>>()
  for at, placement in placements {
    area = printed[at] else finished[at]
    stock = stocks[placement.spot.plate.section]
    (right, bottom) = (area.x + area.width, area.y + area.height)
    if area.x < 0 or area.y < 0 or right > stock.size.width or bottom > stock.size.height {
      fail Clash.off_the_paper(at)
    }

    if bottom > stock.size.height - stock.gripper { fail Clash.in_the_gripper(at) }

    // Neighbors along an edge aren't enough: two pages can meet corner to corner between blanks.
    edit on_plate = on_plates.get_or_insert(placement.spot.plate, [])
    for earlier in on_plate {
      if overlap(printed[earlier] else finished[earlier], area) { fail Clash.overlap(earlier, at) }
    }

    on_plate.push(at)
  }
}
