// Nesting and stacking the folded sections as `bind` says, to give the booklet's leaves in order.
part proofs/gathering, proofs/pairing

import ./binding { Leaf }
import ./paper { Folded }
import ./plan { Part }
import ./rules { are_hinged }

pub fn leaves_by_section(sheets: [Folded]) -> List<List<Leaf>> {
  claim are_leaves_of(result, sheets)

  List.filled_by(sheets.size, number => binding.leaves_of(number, sheets[number]))
}

// Puts each list of leaves in the center of the one before.
spec fn nested(parts: [[Leaf]]) -> [Leaf] {
  if parts.is_empty() { [] } else { binding.wrapped(parts[0], nested(parts[1..])) }
}

// The leaves of a part, from front to back, as README.md defines them.
pub spec fn gathered(part: Part, sections: [List<Leaf>]) -> [Leaf] {
  match part.assembly {
    :section(number) => sections.get(number) else []
    :stack(parts) => parts.flat_map(next => gathered(next, sections))
    :nest(parts) => nested(parts.map(next => gathered(next, sections)))
  }
}

// Is true if everything that has something nested in it has a center.
spec fn can_gather(part: Part, sections: [List<Leaf>]) -> Bool {
  match part.assembly {
    :section(_) => true
    :stack(parts) => every next in parts { can_gather(next, sections) }
    :nest(parts) => every at, next in parts {
      can_gather(next, sections)
        and (at == parts.size - 1 or binding.has_center(gathered(next, sections)))
    }
  }
}

pub spec fn from_section(leaves: [Leaf], number: Int) -> [Leaf] {
  leaves.filter(leaf => leaf.section == number)
}

// `at` is where the plan has the part that something was to be nested in.
pub data NoCenter { at: Size }

// `sections` has each section's leaves.
pub fn gather(part: Part, sections: [List<Leaf>]) -> List<Leaf> {
  claim succeeds == can_gather(part, sections)
  claim if succeeds { result == gathered(part, sections) }

  var leaves = List<Leaf>()
  match part.assembly {
    :section(number) => leaves.extend(sections[number])
    :stack(parts) => for next in parts { leaves.append(gather(next, sections)) }
    :nest(parts) => for at, outer in reverse parts {
      // The nest is built from the inside out.
      invariant leaves == nested(parts.map(next => gathered(next, sections))[at..])

      around = gather(outer, sections)
      leaves = if at == parts.size - 1 {
        around
      } else {
        binding.nest(around, leaves) else fail NoCenter { at: outer.at }
      }
    }
  }

  leaves
}
