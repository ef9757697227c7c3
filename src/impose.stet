// Turning a plan into a layout. The paper is followed forward into a booklet, whose faces are then
// numbered and traced back to the flat sheets.
part proofs/fitting

import ./binding { Leaf }
import ./depth
import ./gathering { comes_from, gathered, is_made_of, leaves_by_section }
import ./ink
import ./layout { Area, Layout, Measures, Placement, Spot }
import ./measure
import ./paging
import ./paper { Edge, Folded, Grid }
import ./placing { is_traced }
import ./plan { Plan }
import ./press { Mm, Sizes }
import ./refusals
import ./rules

// Returns each section's sheet. A fold that no section uses is checked too.
fn fold_sections(source: Plan) -> List<Folded> {
  claim if succeeds {
    result.size == source.sections.size and every number, section in source.sections {
      if paper.fold_sheet(source.folds[section.fold].steps) returns sheet {
        result[number] == sheet
      }
    }
  }

  var sheets = List<Folded>()
  for at, fold in source.folds {
    invariant sheets.size == at
    invariant every done in 0..at {
      if paper.fold_sheet(source.folds[done].steps) returns sheet { sheets[done] == sheet }
    }

    sheet = paper.fold_sheet(fold.steps) catch problem { fail refusals.bad_fold(problem, fold) }
    sheets.push(sheet)
  }

  source.sections.map(section => sheets[section.fold])
}

// The steps for a plan with a size. Their order decides which of several mistakes is reported.
fn put_on_paper(
  source: Plan,
  sizes: Sizes,
  sheets: [Folded],
  leaves: [Leaf],
  placements: [Placement],
) -> Measures {
  proved require measure.are_faces(placements, leaves, sheets, sizes)
  proved require gathering.spine_folds_are_paired(leaves)

  var measures = measure.measure(sizes, source.trimmed, sheets, leaves, placements) catch problem {
    fail refusals.misfit(problem, source, sizes, placements)
  }

  if sizes.bleed is some(bleed) {
    printed = ink.printed_areas(bleed, source.trimmed, placements, measures.areas)
    ink.check_room(sizes.stocks, placements, measures.areas, printed) catch clash {
      fail refusals.bleed_too_wide(clash, source, bleed, sizes.allowance, placements)
    }

    measures.printed = printed
  }

  depth.check_allowance(leaves, sizes, source.trimmed) catch fold {
    fail refusals.missed_fold(fold, source, leaves)
  }

  measures
}

pub fn impose(source: Plan) -> Layout {
  // The booklet has every page once, in order, and blanks everywhere else.
  claim if succeeds {
    paging.without_blanks(result.placements.map(placement => placement.page))
      == range_list(1, source.paging.pages + 1)
  }

  // A sheet is tumbled exactly when its section's paper says so.
  claim if succeeds {
    result.turns.size == source.sections.size and every number, turn in result.turns {
      (turn == :tumble) == (source.sizes is some(sizes) and sizes.stocks[number].turn == :tumble)
    }
  }

  // A leaf's two faces are consecutive pages, printed back to back.
  claim if succeeds {
    result.placements.size % 2 == 0 and every leaf in 0..result.placements.size / 2 {
      front = result.placements[2 * leaf]
      back = result.placements[2 * leaf + 1]
      paging.follows(front.page, back.page) and rules.are_back_to_back(result, front, back)
    }
  }

  // A page that has to be a recto is on the front of its leaf, and a verso is on the back.
  claim if succeeds {
    every at, placement in result.placements {
      if placement.page is some(page) and source.paging.hands.get(page) is some(hand) {
        (hand == :recto) == (at % 2 == 0)
      }
    }
  }

  // Every place on both sides of every sheet is used exactly once, and nothing is off the sheets.
  claim if succeeds {
    every spot: Spot {
      result.placements.count(placement => placement.spot == spot)
        == Int(rules.is_on_a_sheet(result, spot))
    }
  }

  // No two pages are left joined by a fold, except at the spine.
  claim if succeeds {
    every at, a in result.placements {
      every b in result.placements { rules.are_parted(a, at, b, source.trimmed) }
    }
  }

  // No page is turned or placed in a way that would take a tear.
  claim if succeeds {
    every a_at, a in result.placements {
      every b_at, b in result.placements { rules.meet_at_a_fold(a, a_at, b, b_at) }
    }
  }

  // No leaf falls out, unless the spine is cut off for gluing.
  claim if succeeds and not source.trimmed.has(:left) {
    every at, placement in result.placements { rules.hangs_from_the_spine(result, placement, at) }
  }

  // The pages follow the leaves that the plan's folds make, in the order that `bind` puts them.
  claim if succeeds and fold_sections(source) returns sheets {
    is_traced(result, gathered(source.booklet, leaves_by_section(sheets)), sheets)
  }

  claim if succeeds { result.measures?.sizes == source.sizes }

  // Each page is just what trimming leaves of its place, in a block that its paper has room for.
  claim if succeeds and source.sizes is some(sizes) and result.measures is some(measures) {
    rules.are_left_by_trimming(measures, result.placements, result.grids, sizes, source.trimmed)
      and rules.have_room(measures, result.placements, result.grids, sizes, source.trimmed)
  }

  // A leaf's two pages cover exactly the same piece of paper.
  claim if succeeds and source.sizes is some(sizes) and result.measures is some(measures) {
    every leaf in 0..result.placements.size / 2 {
      stock = sizes.stocks[result.placements[2 * leaf].spot.plate.section]
      rules.are_the_same_paper(measures.areas[2 * leaf], measures.areas[2 * leaf + 1], stock)
    }
  }

  // No page leaves its paper or enters the gripper margin.
  claim if succeeds and source.sizes is some(sizes) and result.measures is some(measures) {
    every at, placement in result.placements {
      rules.is_printable(measures.areas[at], sizes.stocks[placement.spot.plate.section])
    }
  }

  // No page overlaps another.
  claim if succeeds and result.measures is some(measures) {
    every b_at, b in result.placements {
      every a_at in 0..b_at {
        if result.placements[a_at].spot.plate == b.spot.plate {
          rules.are_apart(measures.areas[a_at], measures.areas[b_at])
        }
      }
    }
  }

  // A leaf's creep is the thickness of the spine folds that have an end on each side of it.
  claim if succeeds and source.sizes is some(sizes) and fold_sections(source) returns sheets {
    leaves = gathered(source.booklet, leaves_by_section(sheets))
    result.measures is some(measures)
      and measures.creeps.size == leaves.size
      and every at, creep in measures.creeps {
        creep.units == rules.creep_at(at, leaves, sizes.stocks, source.trimmed)
      }
  }

  // The allowance gets past every fold at a trimmed edge.
  claim if succeeds and source.sizes is some(sizes) and fold_sections(source) returns sheets {
    leaves = gathered(source.booklet, leaves_by_section(sheets))
    rules.cuts_every_fold(sizes.allowance.units, leaves, sizes.stocks, source.trimmed)
  }

  // Where the knife has to part two pages, there's paper between them for it to take.
  claim if succeeds and result.measures is some(measures) {
    every a_at, a in result.placements {
      every b_at, b in result.placements {
        if rules.meet_at_a_trimmed_edge(a, a_at, b, source.trimmed) {
          rules.have_a_gap(measures.areas[a_at], measures.areas[b_at])
        }
      }
    }
  }

  claim if succeeds {
    (result.measures?.printed is not none)
      == (source.sizes is some(sizes) and sizes.bleed is not none)
  }

  // Each page is printed past just its trimmed edges, by the bleed, and a blank isn't printed.
  claim if succeeds and source.sizes is some(sizes) and sizes.bleed is some(bleed) {
    result.measures is some(measures)
      and result.measures?.printed is some(printed)
      and rules.are_grown(printed, measures.areas, result.placements, bleed, source.trimmed)
  }

  // The rectangle that a page is printed in covers the whole finished page.
  claim if succeeds
      and result.measures is some(measures)
      and result.measures?.printed is some(printed) {
    every at, placement in result.placements {
      placement.page is none or printed[at] is some(area) and rules.covers(area, measures.areas[at])
    }
  }

  // With their bleeds, a leaf's two pages still cover exactly the same piece of paper.
  claim if succeeds and source.sizes is some(sizes) and result.measures?.printed is some(printed) {
    every leaf in 0..result.placements.size / 2 {
      if printed[2 * leaf] is some(front) and printed[2 * leaf + 1] is some(back) {
        stock = sizes.stocks[result.placements[2 * leaf].spot.plate.section]
        rules.are_the_same_paper(front, back, stock)
      }
    }
  }

  // No bleed leaves its paper or enters the gripper margin.
  claim if succeeds and source.sizes is some(sizes) and result.measures?.printed is some(printed) {
    every at, placement in result.placements {
      if printed[at] is some(area) {
        rules.is_printable(area, sizes.stocks[placement.spot.plate.section])
      }
    }
  }

  // No bleed overlaps another page, that page's bleed, or a blank.
  claim if succeeds
      and result.measures is some(measures)
      and result.measures?.printed is some(printed) {
    every b_at, b in result.placements {
      every a_at in 0..b_at {
        if result.placements[a_at].spot.plate == b.spot.plate {
          rules.are_apart(
            printed[a_at] else measures.areas[a_at],
            printed[b_at] else measures.areas[b_at],
          )
        }
      }
    }
  }

  sheets = fold_sections(source)
  sections = leaves_by_section(sheets)
  leaves = gathering.gather(source.booklet, sections) catch problem {
    fail refusals.no_center(problem)
  }

  proof gathering.each_leaf_is_gathered_once(source.booklet, sections, sheets)
  pages = paging.paginate(source.paging, 2 * leaves.size) catch problem {
    fail refusals.too_many_pages(problem, source, 2 * leaves.size)
  }

  turns = source.turns()
  placements = placing.place_all(pages, leaves, turns)
  spine = binding.trim(leaves, source.trimmed) catch problem {
    fail refusals.bad_trim(problem, source, leaves, pages)
  }

  proof gathering.each_spine_fold_has_two_ends(leaves, sheets)
  measures = source.sizes.map(sizes => put_on_paper(source, sizes, sheets, leaves, placements))
  grids = sheets.map(sheet => sheet.grid)
  layout = Layout { grids, turns, placements, binding: spine, measures }

  prove every spot: Spot {
    layout.placements.count(placement => placement.spot == spot)
      == Int(rules.is_on_a_sheet(layout, spot))
  } by {
    placing.each_place_is_used_once(layout, leaves, sheets, spot)
  }

  proof placing.every_fold_is_found(layout, leaves, sheets, source.trimmed)
  if source.sizes is some(sizes) and measures is some(found) {
    proof pages_keep_clear(layout, found, leaves, sheets, sizes, source.trimmed)
    proof the_knife_has_paper_to_take(layout, found, leaves, sheets, sizes, source.trimmed)
  }

  layout
}
