// Turning a plan into a layout. The paper is followed forward into a booklet, whose faces are then
// numbered and traced back to the flat sheets.
part proofs/fitting

import ./binding { Leaf }
import ./depth
import ./gathering { comes_from, gathered, is_made_of, leaves_by_section }
import ./ink
import ./layout { Area, Layout, Measures, Placement, Spot }
import ./measure
import ./paging
import ./paper { Edge, Folded, Grid }
import ./placing { is_traced }
import ./plan { Plan }
import ./press { Length, Mm, Sizes }
import ./refusals
import ./rules

// Returns each section's sheet. A fold that no section uses is checked too.
fn fold_sections(source: Plan) -> List<Folded> {
  claim if succeeds {
    result.size == source.sections.size and every number, section in source.sections {
      if paper.fold_sheet(source.folds[section.fold].steps) returns sheet {
        result[number] == sheet
      }
    }
  }

  var sheets = List<Folded>()
  for at, fold in source.folds {
    invariant sheets.size == at
    invariant every done in 0..at {
      if paper.fold_sheet(source.folds[done].steps) returns sheet { sheets[done] == sheet }
    }

    sheet = paper.fold_sheet(fold.steps) catch problem { fail refusals.bad_fold(problem, fold) }
    sheets.push(sheet)
  }

  source.sections.map(section => sheets[section.fold])
}

// The steps for a plan with a size. Their order decides which of several mistakes is reported.
fn put_on_paper(
  source: Plan,
  sizes: Sizes,
  sheets: [Folded],
  leaves: [Leaf],
  placements: [Placement],
) -> Measures {
  proved require measure.are_faces(placements, leaves, sheets, sizes)
  proved require gathering.spine_folds_are_paired(leaves)
  claim if succeeds { (result.printed is none) == (result.sizes.bleed is none) }

  var measures = measure.measure(sizes, source.trimmed, sheets, leaves, placements) catch problem {
    fail refusals.misfit(problem, source, sizes, placements)
  }

  if sizes.bleed is some(bleed) {
    printed = ink.printed_areas(bleed, source.trimmed, placements, measures.areas)
    ink.check_room(sizes.stocks, placements, measures.areas, printed) catch clash {
      fail refusals.bleed_too_wide(clash, source, bleed, sizes.allowance, placements)
    }

    measures.printed = printed
  }

  depth.check_allowance(leaves, sizes, source.trimmed) catch fold {
    fail refusals.missed_fold(fold, source, leaves)
  }

  measures
}

pub fn impose(source: Plan) -> Layout {
  // These hold of any plan.
  claim if succeeds { rules.has_every_page_once(result, source.paging) }
  claim if succeeds { rules.obeys_recto_and_verso(result, source.paging) }
  claim if succeeds { rules.tumbles_as_its_papers_say(result, source) }
  claim if succeeds { rules.has_consecutive_pages_back_to_back(result) }
  claim if succeeds { rules.uses_every_place_once(result) }
  claim if succeeds { rules.leaves_no_pages_joined(result, source.trimmed) }
  claim if succeeds { rules.folds_without_a_tear(result) }
  claim if succeeds and not source.trimmed.has(:left) { rules.holds_every_leaf(result) }

  // The pages follow the leaves that the plan's folds make, in the order that `bind` puts them.
  claim if succeeds and fold_sections(source) returns sheets {
    is_traced(result, gathered(source.booklet, leaves_by_section(sheets)), sheets)
  }

  // These are about a size. A layout has measures exactly when its plan has a size.
  claim if succeeds { result.measures?.sizes == source.sizes }
  claim if succeeds and result.measures is some(measures) {
    rules.are_left_by_trimming(measures, result.placements, result.grids, source.trimmed)
      and rules.have_room(measures, result.placements, result.grids, source.trimmed)
      and rules.pages_back_each_other(measures, result.placements)
      and rules.pages_are_printable(measures, result.placements)
      and rules.no_pages_overlap(measures, result.placements)
      and rules.the_knife_has_paper(measures, result.placements, source.trimmed)
  }

  claim if succeeds and result.measures is some(measures) and fold_sections(source) returns sheets {
    leaves = gathered(source.booklet, leaves_by_section(sheets))
    sizes = measures.sizes
    rules.has_the_creeps_of(measures, leaves, source.trimmed)
      and rules.cuts_every_fold(sizes.allowance.units, leaves, sizes.stocks, source.trimmed)
  }

  // These are about a bleed. A layout has printed rectangles exactly when its plan has a bleed.
  claim if succeeds and result.measures is some(measures) {
    (measures.printed is none) == (measures.sizes.bleed is none)
  }

  claim if succeeds and result.measures is some(measures) and measures.printed is some(printed) {
    measures.sizes.bleed is some(bleed)
      and rules.are_grown(printed, measures.areas, result.placements, bleed, source.trimmed)
      and rules.bleeds_cover_their_pages(printed, measures.areas, result.placements)
      and rules.bleeds_back_each_other(printed, measures.sizes.stocks, result.placements)
      and rules.bleeds_are_printable(printed, measures.sizes.stocks, result.placements)
      and rules.no_bleeds_overlap(printed, measures.areas, result.placements)
  }

  sheets = fold_sections(source)
  sections = leaves_by_section(sheets)
  leaves = gathering.gather(source.booklet, sections) catch problem {
    fail refusals.no_center(problem)
  }

  proof gathering.each_leaf_is_gathered_once(source.booklet, sections, sheets)
  pages = paging.paginate(source.paging, 2 * leaves.size) catch problem {
    fail refusals.too_many_pages(problem, source, 2 * leaves.size)
  }

  turns = source.turns()
  placements = placing.place_all(pages, leaves, turns)
  spine = binding.trim(leaves, source.trimmed) catch problem {
    fail refusals.bad_trim(problem, source, leaves, pages)
  }

  proof gathering.each_spine_fold_has_two_ends(leaves, sheets)
  measures: Measures? = if source.sizes is some(sizes) {
    put_on_paper(source, sizes, sheets, leaves, placements)
  } else {
    none
  }

  grids = sheets.map(sheet => sheet.grid)
  layout = Layout { grids, turns, placements, binding: spine, measures }

  prove every spot: Spot {
    layout.placements.count(placement => placement.spot == spot)
      == Int(rules.is_on_a_sheet(layout, spot))
  } by {
    placing.each_place_is_used_once(layout, leaves, sheets, spot)
  }

  proof placing.every_fold_is_found(layout, leaves, sheets, source.trimmed)
  if measures is some(found) {
    proof pages_keep_clear(layout, found, leaves, sheets, source.trimmed)
    proof the_knife_has_paper_to_take(layout, found, leaves, sheets, source.trimmed)
    if found.printed is some(printed) and found.sizes.bleed is some(bleed) {
      proof bleeds_follow_their_pages(layout, found, printed, bleed, source.trimmed)
    }
  }

  layout
}
