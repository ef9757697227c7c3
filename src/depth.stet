// How deep each spine fold lies inside the others, and the two things that follow from that: a
// leaf's creep, and the allowance that the knife needs. rules.stet defines all three.
part proofs/depth

import ./binding { Leaf }
import ./gathering { spine_folds_are_paired }
import ./paper { Cell, Edge }
import ./press { Mm, Sizes, Stock }
import ./rules { are_hinged, creep_at, depth_at, spine_depth, thickness_across, thickness_of }

// Returns, for each leaf, the thickness of the spine folds around it.
fn spine_depths(leaves: [Leaf], stocks: [Stock]) -> List<Mm> {
  proved require spine_folds_are_paired(leaves)
  claim result.size == leaves.size
  claim every at, depth in result { depth.units == spine_depth(at, leaves, stocks) }

  // Going through the booklet, each spine fold begins at one leaf and ends at a later one.
  var depths = List<Mm>(), passed = Set<(Size, Cell)>(), around = Mm(0)
  for at, leaf in leaves {
    invariant depths.size == at and around.units == thickness_across(leaves, stocks, at, at)
    invariant every done in 0..at { passed.has((leaves[done].section, leaves[done].layer.cell)) }
    invariant every key in passed {
      any done in 0..at { key == (leaves[done].section, leaves[done].layer.cell) }
    }

    thickness = stocks[leaf.section].thickness
    ends_a_fold = passed.has((leaf.section, leaf.layer.neighbor(:left)))
    begins_a_fold = leaf.has_fold(:left) and not ends_a_fold
    prove ends_a_fold == any other in 0..at { are_hinged(leaves, at, other) }
    prove begins_a_fold == any other in at + 1..leaves.size { are_hinged(leaves, at, other) }
    proof one_fold_ends_at_a_leaf(leaves, stocks, at, at)
    if ends_a_fold { around -= thickness }
    depths.push(around)
    if begins_a_fold { around += thickness }
    passed.add((leaf.section, leaf.layer.cell))
  }

  depths
}

// Returns how much each leaf loses at its outer edge.
pub fn creeps_of(leaves: [Leaf], stocks: [Stock], trimmed: [Edge]) -> List<Mm> {
  proved require spine_folds_are_paired(leaves)
  claim result.size == leaves.size
  claim every at, creep in result { creep.units == creep_at(at, leaves, stocks, trimmed) }

  if trimmed.has(:left) or not trimmed.has(:right) { return List.filled(leaves.size, Mm(0)) }

  spine_depths(leaves, stocks)
}

// The fold at one edge of a leaf, and how far in it lies.
pub data TrimmedFold { leaf: Size, edge: Edge, depth: Mm }

// Returns the deepest fold at a trimmed edge, or the first of those that tie.
fn deepest_fold(leaves: [Leaf], stocks: [Stock], trimmed: [Edge]) -> TrimmedFold? {
  proved require spine_folds_are_paired(leaves)

  // It's really there, and that deep. So no allowance is asked for that isn't needed.
  claim if result is some(TrimmedFold { leaf, edge, depth }) {
    leaf < leaves.size
      and trimmed.has(edge)
      and leaves[leaf].has_fold(edge)
      and depth.units == depth_at(leaf, edge, leaves, stocks)
  }

  // A cut that gets past it gets past them all.
  claim every at, leaf in leaves {
    every edge: Edge {
      if trimmed.has(edge) and leaf.has_fold(edge) {
        result is some(fold) and fold.depth.units >= depth_at(at, edge, leaves, stocks)
      }
    }
  }

  depths = if trimmed.has(:left) { spine_depths(leaves, stocks) } else { [] }
  var deepest: TrimmedFold? = none
  for at, leaf in leaves {
    invariant every done in 0..at {
      every edge: Edge {
        if trimmed.has(edge) and leaves[done].has_fold(edge) {
          deepest is some(fold) and fold.depth.units >= depth_at(done, edge, leaves, stocks)
        }
      }
    }

    // Only the spine's folds have any depth, so that edge is tried first.
    edge = [Edge.left, :top, :right, :bottom].first_where(
      next => trimmed.has(next) and leaf.has_fold(next)
    ) else continue
    depth = if edge == :left { depths[at] } else { Mm(0) }
    if deepest is not some(fold) or depth > fold.depth {
      deepest = TrimmedFold { leaf: at, edge, depth }
    }
  }

  deepest
}

// Fails with the deepest fold, if the knife would miss it.
pub fn check_allowance(leaves: [Leaf], sizes: Sizes, trimmed: [Edge]) {
  proved require spine_folds_are_paired(leaves)

  // It's accepted exactly when it gets past every trimmed fold.
  claim succeeds == rules.cuts_every_fold(sizes.allowance.units, leaves, sizes.stocks, trimmed)

  fold = deepest_fold(leaves, sizes.stocks, trimmed) else return
  if sizes.allowance <= fold.depth { fail fold }
}
