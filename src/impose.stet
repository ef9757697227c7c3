// Turning a plan into a layout. The paper is followed forward into a booklet, whose faces are then
// numbered and traced back to the flat sheets.
part proofs/gathering, proofs/placing

import ./binding { Binding, Leaf }
import ./paging { Hand, Page }
import ./paper { Cell, Edge, Folded, Grid, Side }
import ./plan { FoldSequence, Mistake, Part, Plan }
import ./rules

// One side of one section's sheet.
pub data Plate { section: Size, side: Side }

// A place on a plate, counted from 0 at the top left as the plate is seen by someone facing it. The
// back is seen by turning the sheet over like a page.
pub data Spot { plate: Plate, column: Int, row: Int }

// `head` is the edge of the plate that the top of the page points to. A blank has no page.
pub data Placement { page: Page?, spot: Spot, head: Edge }

pub data Layout {
  grids: List<Grid>,            // for each section
  placements: List<Placement>,  // in reading order
  binding: Binding,
}

fn place(page: Page?, leaf: Leaf, hand: Hand) -> Placement {
  cell = leaf.layer.cell
  pose = leaf.layer.pose
  plate = Plate {
    section: leaf.section,
    side: if hand == :recto { pose.up } else { pose.up.other() },
  }

  match plate.side {
    :front => Placement {
      page,
      spot: Spot { plate, column: cell.column, row: cell.row },
      head: pose.head,
    }
    :back => {
      spot = Spot { plate, column: leaf.grid.columns - 1 - cell.column, row: cell.row }
      Placement { page, spot, head: pose.head.from_behind() }
    }
  }
}

fn place_all(pages: [Page?], leaves: [Leaf]) -> List<Placement> {
  require pages.size == 2 * leaves.size

  List.filled_by(pages.size, at => place(pages[at], leaves[at / 2], paging.hand_at(at)))
}

fn fold_sheet(fold: FoldSequence) -> Folded {
  paper.fold_sheet(fold.steps) catch problem {
    match problem {
      :crease_crosses_page(step) => fail Mistake {
        at: fold.step_offsets[step],
        message: "this crease runs through a page, since the steps after it don't fold the packet down to its size",
      }
      :too_many_leaves(step) => fail plan.too_many_leaves(fold.step_offsets[step])
    }
  }
}

// Puts each list of leaves in the center of the one before.
spec fn nested(parts: [[Leaf]]) -> [Leaf] {
  if parts.is_empty() { [] } else { binding.wrapped(parts[0], nested(parts[1..])) }
}

// The leaves of a part, from front to back, as README.md defines them.
spec fn gathered(part: Part, sections: [List<Leaf>]) -> [Leaf] {
  match part.assembly {
    :section(number) => sections.get(number) else []
    :stack(parts) => parts.flat_map(next => gathered(next, sections))
    :nest(parts) => nested(parts.map(next => gathered(next, sections)))
  }
}

// Is true if everything that has something nested in it has a center.
spec fn can_gather(part: Part, sections: [List<Leaf>]) -> Bool {
  match part.assembly {
    :section(_) => true
    :stack(parts) => every next in parts { can_gather(next, sections) }
    :nest(parts) => every at, next in parts {
      can_gather(next, sections)
        and (at == parts.size - 1 or binding.has_center(gathered(next, sections)))
    }
  }
}

spec fn from_section(leaves: [Leaf], number: Int) -> [Leaf] {
  leaves.filter(leaf => leaf.section == number)
}

// `sections` has each section's leaves.
fn gather(part: Part, sections: [List<Leaf>]) -> List<Leaf> {
  claim succeeds == can_gather(part, sections)
  claim if succeeds { result == gathered(part, sections) }

  var leaves = List<Leaf>()
  match part.assembly {
    :section(number) => leaves.extend(sections[number])
    :stack(parts) => for at, next in parts {
      invariant leaves == parts[..at].flat_map(done => gathered(done, sections))
      invariant every done in 0..at { can_gather(parts[done], sections) }

      leaves.append(gather(next, sections))
    }
    :nest(parts) => for at, outer in reverse parts {
      invariant leaves == nested(parts.map(next => gathered(next, sections))[at..])
      invariant every done in at..parts.size {
        can_gather(parts[done], sections)
          and (done == parts.size - 1 or binding.has_center(gathered(parts[done], sections)))
      }

      around = gather(outer, sections)
      leaves = if at == parts.size - 1 {
        around
      } else {
        binding.nest(around, leaves) else fail Mistake {
          at: outer.at,
          message: "nothing can be nested in this, since it doesn't open at one center fold on the left",
        }
      }
    }
  }

  leaves
}

fn paginate(source: Plan, positions: Size) -> List<Page?> {
  paging.paginate(source.paging, positions) catch problem {
    blanks = match problem {
      :for_pages => ""
      :for_blanks(count) =>
        " and the {count.with_noun("blank", "blanks")} that recto and verso call for"
    }

    pages = source.paging.pages.with_noun("page", "pages")
    fail Mistake {
      at: source.pages_at,
      message: "the sections hold {positions.with_commas()} pages, which is too few for {pages}{blanks}",
    }
  }
}

fn page_name(page: Page?) -> Text {
  if page is some(number) { "page {number}" } else { "a blank" }
}

fn trim(source: Plan, leaves: [Leaf], pages: [Page?]) -> Binding {
  binding.trim(leaves, source.trimmed) catch problem {
    match problem {
      :untrimmed_fold(edge, leaf, other) => {
        section = source.sections[leaves[leaf].section]
        joined = "{page_name(pages[2 * leaf + 1])} to {page_name(pages[2 * other])}"
        edges = binding.closed_edges(leaves, source.trimmed).map(closed => closed.name).join(", ")
        fail Mistake {
          at: section.at,
          message: "an untrimmed fold at the {edge.name} of section \"{section.name}\" joins {joined}; add \"trim {edges}\"",
        }
      }
      :loose_leaf(leaf) => {
        section = source.sections[leaves[leaf].section]
        faces = "{page_name(pages[2 * leaf])} and {page_name(pages[2 * leaf + 1])}"
        fail Mistake {
          at: section.at,
          message: "the leaf of section \"{section.name}\" with {faces} would fall out, since it has no fold at the spine, on the left; "
            + "fold it another way, or add \"trim left\" for a glued spine",
        }
      }
    }
  }
}

pub fn impose(source: Plan) -> Layout {
  // The booklet has every page once, in order, and blanks everywhere else.
  claim if succeeds {
    paging.without_blanks(result.placements.map(placement => placement.page))
      == range_list(1, source.paging.pages + 1)
  }

  // A leaf's two faces are consecutive pages, printed back to back.
  claim if succeeds {
    result.placements.size % 2 == 0 and every leaf in 0..result.placements.size / 2 {
      front = result.placements[2 * leaf]
      back = result.placements[2 * leaf + 1]
      paging.follows(front.page, back.page) and rules.are_back_to_back(result, front, back)
    }
  }

  claim if succeeds {
    every at, placement in result.placements {
      if placement.page is some(page) and source.paging.hands.get(page) is some(hand) {
        (hand == :recto) == (at % 2 == 0)
      }
    }
  }

  // Every place on both sides of every sheet is used exactly once, and nothing is off the sheets.
  claim if succeeds {
    every spot: Spot {
      result.placements.count(placement => placement.spot == spot)
        == Int(rules.is_on_a_sheet(result, spot))
    }
  }

  // No two pages are left joined by a fold, except at the spine.
  claim if succeeds {
    every at, a in result.placements {
      every b in result.placements { rules.are_parted(a, at, b, source.trimmed) }
    }
  }

  // No page is turned or placed in a way that would take a tear.
  claim if succeeds {
    every a_at, a in result.placements {
      every b_at, b in result.placements { rules.meet_at_a_fold(a, a_at, b, b_at) }
    }
  }

  // No leaf falls out, unless the spine is cut off for gluing.
  claim if succeeds and not source.trimmed.has(:left) {
    every at, placement in result.placements { rules.hangs_from_the_spine(result, placement, at) }
  }

  var sheets = List<Folded>()
  for fold in source.folds { sheets.push(fold_sheet(fold)) }

  var sections = List<List<Leaf>>()
  for number, section in source.sections {
    invariant sections.size == number
    invariant every done in 0..number {
      is_cut_from(sections[done], done, sheets[source.sections[done].fold])
    }

    sections.push(binding.leaves_of(number, sheets[section.fold]))
  }

  leaves = gather(source.booklet, sections)
  spec folded = source.sections.map(section => sheets[section.fold])
  prove are_leaves_of(sections, folded)
  proof each_leaf_is_gathered_once(source.booklet, sections, folded)
  pages = paginate(source, 2 * leaves.size)
  layout = Layout {
    grids: source.sections.map(section => sheets[section.fold].grid),
    placements: place_all(pages, leaves),
    binding: trim(source, leaves, pages),
  }

  prove layout.placements.map(placement => placement.page) == pages
  prove every spot: Spot {
    layout.placements.count(placement => placement.spot == spot)
      == Int(rules.is_on_a_sheet(layout, spot))
  } by {
    each_place_is_used_once(layout, leaves, folded, spot)
  }

  proof every_fold_is_found(layout, leaves, folded, source.trimmed)
  layout
}
