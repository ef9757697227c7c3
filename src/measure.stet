// Working out the rectangle that each finished page takes on its paper, and whether there's room.
//
// A leaf's place is its page, plus the allowance at each trimmed edge. A sheet's places butt
// together in one block, which is centered on the front and stands on the gripper margin.
import ./binding { Leaf }
import ./depth
import ./gathering
import ./layout { Area, Extent, Measures, Placement }
import ./paper { Edge, Folded, Grid, Side }
import ./placing
import ./press { Length, Mm, Sizes, Stock, Turn }
import ./rules

// Returns the same piece of paper, as it's seen from the back.
fn from_behind(area: Area, stock: Stock) -> Area {
  match stock.turn {
    :like_a_page => Area { ..area, x: stock.size.width - area.x - area.width }
    :tumble => Area { ..area, y: stock.size.height - area.y - area.height }
  }
}

fn allowance_at(edge: Edge, sizes: Sizes, trimmed: [Edge]) -> Length {
  if trimmed.has(edge) { sizes.allowance } else { 0 }
}

// Returns the size of a place as it lies on the sheet, for a page whose top points to `head`.
fn place_extent(head: Edge, sizes: Sizes, trimmed: [Edge]) -> Extent {
  width =
    sizes.page.width + allowance_at(:left, sizes, trimmed) + allowance_at(:right, sizes, trimmed)
  height =
    sizes.page.height + allowance_at(:top, sizes, trimmed) + allowance_at(:bottom, sizes, trimmed)
  if head.is_vertical() {
    Extent { width: height, height: width }
  } else {
    Extent { width, height }
  }
}

// Returns where a sheet's block lies on the front of its paper.
fn block_area(grid: Grid, place: Extent, stock: Stock) -> Area {
  width = place.width * grid.columns
  height = place.height * grid.rows

  // Halving rounds nothing, since a plan's lengths leave the last decimal place free.
  x = (stock.size.width - width).div(2, :down)
  Area { x, y: stock.size.height - stock.gripper - height, width, height }
}

// Returns where a leaf lies on the front of its paper, once it's trimmed.
fn leaf_area(leaf: Leaf, creep: Mm, sizes: Sizes, trimmed: [Edge]) -> Area {
  pose = leaf.layer.pose
  place = place_extent(pose.head, sizes, trimmed)
  block = block_area(leaf.grid, place, sizes.stocks[leaf.section])
  var area = Area {
    x: block.x + place.width * leaf.layer.cell.column,
    y: block.y + place.height * leaf.layer.cell.row,
    width: place.width,
    height: place.height,
  }

  for edge in Edge.all {
    area = area.without(pose.sheet_edge(edge), allowance_at(edge, sizes, trimmed))
  }

  area.without(pose.sheet_edge(:right), creep)
}

spec fn turns_of(sizes: Sizes) -> [Turn] { sizes.stocks.map(stock => stock.turn) }

// Returns where the page on this side of a leaf lies, as that side is seen.
fn page_area(leaf: Leaf, side: Side, creep: Mm, sizes: Sizes, trimmed: [Edge]) -> Area {
  claim every placement: Placement {
    every at: Size {
      if placement.spot.plate.side == side
          and placing.is_face_of(placement, leaf, at, turns_of(sizes)) {
        rules.is_left_by_trimming(result, placement, at, leaf.grid, creep, sizes, trimmed)
      }
    }
  }

  front = leaf_area(leaf, creep, sizes, trimmed)
  if side == :front { front } else { from_behind(front, sizes.stocks[leaf.section]) }
}

// A tumbled sheet is gripped at one end for its front, and at the other for its back.
fn room_needed(sheet: Folded, stock: Stock, sizes: Sizes, trimmed: [Edge]) -> Extent {
  claim every layer in sheet.layers {
    rules.is_room_for(result, sheet.grid, rules.place_size(layer.pose.head, sizes, trimmed), stock)
  }

  // A sheet's pages are all on their sides or none is, so any one gives the size of its places.
  place = place_extent(sheet.layers[0].pose.head, sizes, trimmed)
  block = block_area(sheet.grid, place, stock)
  strips = if stock.turn == :tumble { 2 } else { 1 }
  Extent { width: block.width, height: block.height + stock.gripper * strips }
}

pub type Misfit = paper_too_small(section: Size, needs: Extent) | no_width(leaf: Size, creep: Mm)

// Is true if the placements are the faces of these leaves, which come from these sheets.
pub spec fn are_faces(
  placements: [Placement],
  leaves: [Leaf],
  sheets: [Folded],
  sizes: Sizes,
) -> Bool {
  sizes.stocks.size == sheets.size
    and placements.size == 2 * leaves.size
    and (every leaf in leaves { gathering.comes_from(leaf, sheets) })
    and every at, placement in placements {
      placing.is_face_of(placement, leaves[at / 2], at, turns_of(sizes))
    }
}

pub fn measure(
  sizes: Sizes,
  trimmed: [Edge],
  sheets: [Folded],
  leaves: [Leaf],
  placements: [Placement],
) -> Measures {
  proved require are_faces(placements, leaves, sheets, sizes)
  proved require gathering.spine_folds_are_paired(leaves)

  spec grids = sheets.map(sheet => sheet.grid)
  claim if succeeds { identical(result.sizes, sizes) and result.printed is none }
  claim if succeeds {
    rules.are_left_by_trimming(result, placements, grids, trimmed)
  }

  claim if succeeds { rules.have_room(result, placements, grids, trimmed) }
  claim if succeeds {
    every at, leaf in leaves {
      rules.are_the_same_paper(
        result.areas[2 * at],
        result.areas[2 * at + 1],
        sizes.stocks[leaf.section],
      )
    }
  }

  // A paper is refused only if it's too small for what its section really needs.
  claim if fails Misfit.paper_too_small(section, room) {
    section < sheets.size
      and not rules.fits(room, sizes.stocks[section])
      and every layer in sheets[section].layers {
        place = rules.place_size(layer.pose.head, sizes, trimmed)
        rules.is_room_for(room, grids[section], place, sizes.stocks[section])
      }
  }

  // Each leaf loses just its creep, and a plan is refused for creep only if that's the whole width.
  claim if succeeds {
    result.creeps.size == leaves.size and every at, creep in result.creeps {
      creep.units == rules.creep_at(at, leaves, sizes.stocks, trimmed)
        and 0 <= creep < sizes.page.width
    }
  }

  claim if fails Misfit.no_width(at, creep) {
    at < leaves.size
      and creep.units == rules.creep_at(at, leaves, sizes.stocks, trimmed)
      and creep >= sizes.page.width
  }

  var needs = List<Extent>()
  for section, sheet in sheets {
    invariant needs.size == section
    invariant every done, room in needs {
      rules.fits(room, sizes.stocks[done]) and every layer in sheets[done].layers {
        place = rules.place_size(layer.pose.head, sizes, trimmed)
        rules.is_room_for(room, grids[done], place, sizes.stocks[done])
      }
    }

    stock = sizes.stocks[section]
    room = room_needed(sheet, stock, sizes, trimmed)
    if room.width > stock.size.width or room.height > stock.size.height {
      fail Misfit.paper_too_small(section, room)
    }

    needs.push(room)
  }

  creeps = depth.creeps_of(leaves, sizes.stocks, trimmed)
  if creeps.find_where(creep => creep >= sizes.page.width) is some(leaf) {
    fail Misfit.no_width(leaf, creeps[leaf])
  }

  areas = List.filled_by(placements.size, at => {
    page_area(leaves[at / 2], placements[at].spot.plate.side, creeps[at / 2], sizes, trimmed)
  })

  Measures { sizes, needs, creeps, areas }
}
