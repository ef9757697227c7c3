// What a plan is turned into: where each page goes on the sheets, and on their paper.
import ./binding { Binding }
import ./paging { Page }
import ./paper { Edge, Grid, Side }
import ./press { Mm, Sizes, Turn }

// One side of one section's sheet.
pub data Plate { section: Size, side: Side }

// A place on a plate, counted from 0 at the top left as the plate is seen by someone facing it. The
// back is seen after the sheet has been turned as the press turns it.
pub data Spot { plate: Plate, column: Int, row: Int }

// `head` is the edge of the plate that the top of the page points to. A blank has no page.
pub data Placement { page: Page?, spot: Spot, head: Edge }

pub data Extent { width: Mm, height: Mm }

// A rectangle on one side of a paper, from that side's top left corner.
pub data Area { x: Mm, y: Mm, width: Mm, height: Mm }

// Returns what's left when a strip is cut off this edge. A negative strip is added to it.
pub fn Area.without(self, edge: Edge, strip: Mm) -> Area {
  match edge {
    :top => Area { ..self, y: @y + strip, height: @height - strip }
    :right => Area { ..self, width: @width - strip }
    :bottom => Area { ..self, height: @height - strip }
    :left => Area { ..self, x: @x + strip, width: @width - strip }
  }
}

// Where everything lies on real paper.
pub data Measures {
  sizes: Sizes,                  // as the plan gives them
  needs: List<Extent>,           // for each section: its block and gripper strips
  creeps: List<Mm>,              // for each leaf
  areas: List<Area>,             // for each placement: the finished page
  printed: List<Area?>? = none,  // with a bleed, for each placement: the ink, which a blank lacks
}

pub data Layout {
  grids: List<Grid>,            // for each section
  turns: List<Turn>,            // for each section
  placements: List<Placement>,  // in reading order
  binding: Binding,
  measures: Measures?,  // if the plan has a size
}
