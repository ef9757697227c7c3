// The words for each refusal that comes after a plan has been read. The other modules find what's
// wrong, and these say it in the plan's own names.
import ./binding { Leaf, TrimError }
import ./depth { TrimmedFold }
import ./gathering { NoCenter }
import ./ink { Clash }
import ./layout { Placement }
import ./measure { Misfit }
import ./mistakes { Mistake }
import ./paging { NoRoom, Page }
import ./paper { FoldError }
import ./plan { FoldSequence, Plan }
import ./press { Length, Sizes, written, written_size }

fn page_name(page: Page?) -> Text {
  if page is some(number) { "page {number}" } else { "a blank" }
}

pub fn bad_fold(problem: FoldError, fold: FoldSequence) -> Mistake {
  match problem {
    :crease_crosses_page(step) => Mistake {
      at: fold.step_offsets[step],
      message: "this crease runs through a page, since the steps after it don't fold the packet down to its size",
    }
    :too_many_leaves(step) => mistakes.too_many_leaves(fold.step_offsets[step])
  }
}

pub fn no_center(problem: NoCenter) -> Mistake {
  Mistake {
    at: problem.at,
    message: "nothing can be nested in this, since it doesn't open at one center fold on the left",
  }
}

pub fn too_many_pages(problem: NoRoom, source: Plan, positions: Size) -> Mistake {
  blanks = match problem {
    :for_pages => ""
    :for_blanks(count) =>
      " and the {count.with_noun("blank", "blanks")} that recto and verso call for"
  }

  pages = source.paging.pages.with_noun("page", "pages")
  Mistake {
    at: source.pages_at,
    message: "the sections hold {positions.with_commas()} pages, which is too few for {pages}{blanks}",
  }
}

pub fn bad_trim(problem: TrimError, source: Plan, leaves: [Leaf], pages: [Page?]) -> Mistake {
  match problem {
    :untrimmed_fold(edge, leaf, other) => {
      section = source.sections[leaves[leaf].section]
      joined = "{page_name(pages[2 * leaf + 1])} to {page_name(pages[2 * other])}"
      edges = binding.closed_edges(leaves, source.trimmed).map(closed => closed.name).join(", ")
      Mistake {
        at: section.at,
        message: "an untrimmed fold at the {edge.name} of section \"{section.name}\" joins {joined}; add \"trim {edges}\"",
      }
    }
    :loose_leaf(leaf) => {
      section = source.sections[leaves[leaf].section]
      faces = "{page_name(pages[2 * leaf])} and {page_name(pages[2 * leaf + 1])}"
      Mistake {
        at: section.at,
        message: "the leaf of section \"{section.name}\" with {faces} would fall out, since it has no fold at the spine, on the left; "
          + "fold it another way, or add \"trim left\" for a glued spine",
      }
    }
  }
}

pub fn misfit(problem: Misfit, source: Plan, sizes: Sizes, placements: [Placement]) -> Mistake {
  match problem {
    :paper_too_small(number, needs) => {
      section = source.sections[number]
      stock = sizes.stocks[number]
      needed = written_size(needs.width, needs.height)
      given = written_size(stock.size.width, stock.size.height)
      Mistake {
        at: section.at,
        message: "section \"{section.name}\" needs {needed} mm, but paper \"{stock.name}\" is {given} mm",
      }
    }
    :no_width(leaf, creep) => {
      (recto, verso) = (placements[2 * leaf], placements[2 * leaf + 1])
      section = source.sections[recto.spot.plate.section]
      page = page_name(recto.page else verso.page)
      Mistake {
        at: section.at,
        message: "a creep of {written(creep)} mm leaves {page} of section \"{section.name}\" no width, "
          + "since a page is {written(sizes.page.width)} mm wide",
      }
    }
  }
}

pub fn bleed_too_wide(
  clash: Clash,
  source: Plan,
  bleed: Length,
  allowance: Length,
  placements: [Placement],
) -> Mistake {
  (at, harm) = match clash {
    :off_the_paper(at) => (at, "leave its paper")
    :in_the_gripper(at) => (at, "enter the gripper margin")
    :overlap(earlier, at) => (earlier, "overlap {page_name(placements[at].page)}")
  }

  section = source.sections[placements[at].spot.plate.section]
  Mistake {
    at: section.at,
    message: "a bleed of {written(bleed)} mm makes {page_name(placements[at].page)} of section \"{section.name}\" {harm}, "
      + "since the allowance is {written(allowance)} mm",
  }
}

pub fn missed_fold(fold: TrimmedFold, source: Plan, leaves: [Leaf]) -> Mistake {
  section = source.sections[leaves[fold.leaf].section]
  Mistake {
    at: section.at,
    message: "the knife misses a fold at the {fold.edge.name} of section \"{section.name}\"; "
      + "the allowance must be more than {written(fold.depth)} mm",
  }
}
