// Working out where each page lies on its paper.
//
// A leaf's place is its page, plus the allowance at each trimmed edge. A sheet's places butt
// together in one block, which is centered on the front and stands on the gripper margin.
part proofs/creeping

import ./binding { Leaf }
import ./gathering
import ./layout { Area, Extent, Measures, Placement }
import ./paper { Cell, Edge, Folded, Grid, Side }
import ./placing
import ./press { Length, Mm, Sizes, Stock, Turn }
import ./rules

// Returns the same piece of paper, as it's seen from the back.
fn from_behind(area: Area, stock: Stock) -> Area {
  match stock.turn {
    :like_a_page => Area { ..area, x: stock.size.width - area.x - area.width }
    :tumble => Area { ..area, y: stock.size.height - area.y - area.height }
  }
}

fn allowance_at(edge: Edge, sizes: Sizes, trimmed: [Edge]) -> Length {
  if trimmed.has(edge) { sizes.allowance } else { 0 }
}

// Returns the size of a place as it lies on the sheet, for a page whose top points to `head`.
fn place_extent(head: Edge, sizes: Sizes, trimmed: [Edge]) -> Extent {
  width =
    sizes.page.width + allowance_at(:left, sizes, trimmed) + allowance_at(:right, sizes, trimmed)
  height =
    sizes.page.height + allowance_at(:top, sizes, trimmed) + allowance_at(:bottom, sizes, trimmed)
  if head.is_vertical() {
    Extent { width: height, height: width }
  } else {
    Extent { width, height }
  }
}

// Returns where a sheet's block lies on the front of its paper.
fn block_area(grid: Grid, place: Extent, stock: Stock) -> Area {
  width = place.width * grid.columns
  height = place.height * grid.rows

  // Halving rounds nothing, since a plan's lengths leave the last decimal place free.
  x = (stock.size.width - width).div(2, :down)
  Area { x, y: stock.size.height - stock.gripper - height, width, height }
}

// Returns where a leaf lies on the front of its paper, once it's trimmed.
fn leaf_area(leaf: Leaf, creep: Mm, sizes: Sizes, trimmed: [Edge]) -> Area {
  pose = leaf.layer.pose
  place = place_extent(pose.head, sizes, trimmed)
  block = block_area(leaf.grid, place, sizes.stocks[leaf.section])
  var area = Area {
    x: block.x + place.width * leaf.layer.cell.column,
    y: block.y + place.height * leaf.layer.cell.row,
    width: place.width,
    height: place.height,
  }

  for edge in Edge.all {
    area = area.without(pose.sheet_edge(edge), allowance_at(edge, sizes, trimmed))
  }

  area.without(pose.sheet_edge(:right), creep)
}

spec fn turns_of(sizes: Sizes) -> [Turn] { sizes.stocks.map(stock => stock.turn) }

// Returns where the page on this side of a leaf lies, as that side is seen.
fn page_area(leaf: Leaf, side: Side, creep: Mm, sizes: Sizes, trimmed: [Edge]) -> Area {
  claim every placement: Placement {
    every at: Size {
      if placement.spot.plate.side == side
          and placing.is_face_of(placement, leaf, at, turns_of(sizes)) {
        rules.is_left_by_trimming(result, placement, at, leaf.grid, creep, sizes, trimmed)
      }
    }
  }

  front = leaf_area(leaf, creep, sizes, trimmed)
  if side == :front { front } else { from_behind(front, sizes.stocks[leaf.section]) }
}

// A tumbled sheet is gripped at one end for its front, and at the other for its back.
fn room_needed(sheet: Folded, stock: Stock, sizes: Sizes, trimmed: [Edge]) -> Extent {
  claim every layer in sheet.layers {
    rules.is_room_for(result, sheet.grid, rules.place_size(layer.pose.head, sizes, trimmed), stock)
  }

  // A sheet's pages are all on their sides or none is, so any one gives the size of its places.
  place = place_extent(sheet.layers[0].pose.head, sizes, trimmed)
  block = block_area(sheet.grid, place, stock)
  strips = if stock.turn == :tumble { 2 } else { 1 }
  Extent { width: block.width, height: block.height + stock.gripper * strips }
}

// A leaf's creep, in Mm's units: the thickness of the spine folds with an end on each side of it.
pub spec fn creep_at(at: Int, leaves: [Leaf], stocks: [Stock], trimmed: [Edge]) -> Int {
  has_creep = trimmed.has(:right) and not trimmed.has(:left)
  if has_creep { thickness_across(leaves, stocks, at, at + 1) } else { 0 }
}

// Returns, for each leaf, the thickness of the spine folds around it.
fn spine_depths(leaves: [Leaf], stocks: [Stock]) -> List<Mm> {
  proved require are_paired(leaves)
  claim result.size == leaves.size
  claim every at, depth in result { depth.units == thickness_across(leaves, stocks, at, at + 1) }

  // Going through the booklet, each spine fold begins at one leaf and ends at a later one.
  var depths = List<Mm>(), passed = Set<(Size, Cell)>(), around = Mm(0)
  for at, leaf in leaves {
    invariant depths.size == at and around.units == thickness_across(leaves, stocks, at, at)
    invariant every done in 0..at { passed.has((leaves[done].section, leaves[done].layer.cell)) }
    invariant every key in passed {
      any done in 0..at { key == (leaves[done].section, leaves[done].layer.cell) }
    }

    thickness = stocks[leaf.section].thickness
    ends_a_fold = passed.has((leaf.section, leaf.layer.neighbor(:left)))
    begins_a_fold = leaf.has_fold(:left) and not ends_a_fold
    prove ends_a_fold == any other in 0..at { are_hinged(leaves, at, other) }
    prove begins_a_fold == any other in at + 1..leaves.size { are_hinged(leaves, at, other) }
    proof one_fold_ends_at_a_leaf(leaves, stocks, at, at)
    if ends_a_fold { around -= thickness }
    depths.push(around)
    if begins_a_fold { around += thickness }
    passed.add((leaf.section, leaf.layer.cell))
  }

  depths
}

// Returns how much each leaf loses at its outer edge.
fn creeps_of(leaves: [Leaf], stocks: [Stock], trimmed: [Edge]) -> List<Mm> {
  proved require are_paired(leaves)
  claim result.size == leaves.size
  claim every at, creep in result { creep.units == creep_at(at, leaves, stocks, trimmed) }

  if trimmed.has(:left) or not trimmed.has(:right) { return List.filled(leaves.size, Mm(0)) }

  spine_depths(leaves, stocks)
}

// How far in a leaf's fold at this edge lies, in Mm's units.
pub spec fn depth_at(at: Int, edge: Edge, leaves: [Leaf], stocks: [Stock]) -> Int {
  if edge == :left { thickness_across(leaves, stocks, at, at + 1) } else { 0 }
}

// Is true if cutting this much off each trimmed edge gets past every fold there.
pub spec fn cuts_every_fold(cut: Int, leaves: [Leaf], stocks: [Stock], trimmed: [Edge]) -> Bool {
  every at, leaf in leaves {
    every edge: Edge {
      if trimmed.has(edge) and leaf.has_fold(edge) { cut > depth_at(at, edge, leaves, stocks) }
    }
  }
}

// The fold at one edge of a leaf, and how far in it lies.
pub data TrimmedFold { leaf: Size, edge: Edge, depth: Mm }

// Returns the deepest fold at a trimmed edge, or the first of those that tie.
pub fn deepest_fold(leaves: [Leaf], stocks: [Stock], trimmed: [Edge]) -> TrimmedFold? {
  proved require are_paired(leaves)

  // It's really there, and that deep. So no allowance is asked for that isn't needed.
  claim if result is some(TrimmedFold { leaf, edge, depth }) {
    leaf < leaves.size
      and trimmed.has(edge)
      and leaves[leaf].has_fold(edge)
      and depth.units == depth_at(leaf, edge, leaves, stocks)
  }

  // A cut that gets past it gets past them all.
  claim every at, leaf in leaves {
    every edge: Edge {
      if trimmed.has(edge) and leaf.has_fold(edge) {
        result is some(fold) and fold.depth.units >= depth_at(at, edge, leaves, stocks)
      }
    }
  }

  depths = if trimmed.has(:left) { spine_depths(leaves, stocks) } else { [] }
  var deepest: TrimmedFold? = none
  for at, leaf in leaves {
    invariant every done in 0..at {
      every edge: Edge {
        if trimmed.has(edge) and leaves[done].has_fold(edge) {
          deepest is some(fold) and fold.depth.units >= depth_at(done, edge, leaves, stocks)
        }
      }
    }

    // Only the spine's folds have any depth, so that edge is tried first.
    edge = [Edge.left, :top, :right, :bottom].first_where(
      next => trimmed.has(next) and leaf.has_fold(next)
    ) else continue
    depth = if edge == :left { depths[at] } else { Mm(0) }
    if deepest is not some(fold) or depth > fold.depth {
      deepest = TrimmedFold { leaf: at, edge, depth }
    }
  }

  deepest
}

pub type Misfit = paper_too_small(section: Size, needs: Extent) | no_width(leaf: Size, creep: Mm)

// Is true if the placements are the faces of these leaves, which come from these sheets.
pub spec fn are_faces(
  placements: [Placement],
  leaves: [Leaf],
  sheets: [Folded],
  sizes: Sizes,
) -> Bool {
  sizes.stocks.size == sheets.size
    and placements.size == 2 * leaves.size
    and (every leaf in leaves { gathering.comes_from(leaf, sheets) })
    and every at, placement in placements {
      placing.is_face_of(placement, leaves[at / 2], at, turns_of(sizes))
    }
}

pub fn measure(
  sizes: Sizes,
  trimmed: [Edge],
  sheets: [Folded],
  leaves: [Leaf],
  placements: [Placement],
) -> Measures {
  proved require are_faces(placements, leaves, sheets, sizes)
  proved require are_paired(leaves)

  spec grids = sheets.map(sheet => sheet.grid)
  claim if succeeds {
    rules.are_left_by_trimming(result, placements, grids, sizes, trimmed)
  }

  claim if succeeds { rules.have_room(result, placements, grids, sizes, trimmed) }
  claim if succeeds {
    every at, leaf in leaves {
      rules.are_the_same_paper(
        result.areas[2 * at],
        result.areas[2 * at + 1],
        sizes.stocks[leaf.section],
      )
    }
  }

  // A paper is refused only if it's too small for what its section really needs.
  claim if fails Misfit.paper_too_small(section, room) {
    section < sheets.size
      and not rules.fits(room, sizes.stocks[section])
      and every layer in sheets[section].layers {
        place = rules.place_size(layer.pose.head, sizes, trimmed)
        rules.is_room_for(room, grids[section], place, sizes.stocks[section])
      }
  }

  // Each leaf loses just its creep, and a plan is refused for creep only if that's the whole width.
  claim if succeeds {
    result.creeps.size == leaves.size and every at, creep in result.creeps {
      creep.units == creep_at(at, leaves, sizes.stocks, trimmed) and 0 <= creep < sizes.page.width
    }
  }

  claim if fails Misfit.no_width(at, creep) {
    at < leaves.size
      and creep.units == creep_at(at, leaves, sizes.stocks, trimmed)
      and creep >= sizes.page.width
  }

  var needs = List<Extent>()
  for section, sheet in sheets {
    invariant needs.size == section
    invariant every done, room in needs {
      rules.fits(room, sizes.stocks[done]) and every layer in sheets[done].layers {
        place = rules.place_size(layer.pose.head, sizes, trimmed)
        rules.is_room_for(room, grids[done], place, sizes.stocks[done])
      }
    }

    stock = sizes.stocks[section]
    room = room_needed(sheet, stock, sizes, trimmed)
    if room.width > stock.size.width or room.height > stock.size.height {
      fail Misfit.paper_too_small(section, room)
    }

    needs.push(room)
  }

  creeps = creeps_of(leaves, sizes.stocks, trimmed)
  if creeps.find_where(creep => creep >= sizes.page.width) is some(leaf) {
    fail Misfit.no_width(leaf, creeps[leaf])
  }

  areas = List.filled_by(placements.size, at => {
    page_area(leaves[at / 2], placements[at].spot.plate.side, creeps[at / 2], sizes, trimmed)
  })

  Measures { needs, creeps, areas }
}
