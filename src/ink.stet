// Working out the rectangle that each page is printed in, when the plan has a bleed.
import ./impose { Placement }
import ./measure { Area }
import ./paper { Edge, Pose }
import ./press { Length }

// Returns the finished page at this position, grown by the bleed at each trimmed edge.
fn grown(finished: Area, head: Edge, position: Size, bleed: Length, trimmed: [Edge]) -> Area {
  // A verso is seen from behind its leaf, so it has the booklet's left edge on its right.
  pose = Pose { up: if position % 2 == 0 { :front } else { :back }, head }
  var area = finished
  for edge in Edge.all {
    if trimmed.has(edge) { area = area.without(pose.sheet_edge(edge), -bleed) }
  }

  area
}

// Returns a rectangle for each placement, or none for a blank. `finished` has the trimmed pages.
pub fn printed_areas(
  bleed: Length,
  trimmed: [Edge],
  placements: [Placement],
  finished: [Area],
) -> List<Area?> {
  List.filled_by(placements.size, at => {
    _ = try placements[at].page
    grown(finished[at], placements[at].head, at, bleed, trimmed)
  })
}
