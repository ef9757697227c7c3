// Why the spine's folds pair off the leaves that have one.
part of gathering

// Is true if each leaf that has a fold at the spine is joined there to exactly one other leaf. A
// leaf with no fold there, as a glued booklet may have, is left single.
pub spec fn spine_folds_are_paired(leaves: [Leaf]) -> Bool {
  (every a in 0..leaves.size {
    leaves[a].has_fold(:left) == any b in 0..leaves.size { are_hinged(leaves, a, b) }
  })
    and every a in 0..leaves.size {
      every b in 0..leaves.size {
        are_hinged(leaves, a, b) == are_hinged(leaves, b, a)
          and (a == b
            or leaves[a].section != leaves[b].section
            or leaves[a].layer.cell != leaves[b].layer.cell)
      }
    }
}

proof fn no_leaf_is_repeated(leaves: [Leaf], sheets: [Folded], a: Int, b: Int) {
  require is_made_of(leaves, sheets), 0 <= a < b < leaves.size

  spec number = leaves[a].section
  spec cell = leaves[a].layer.cell
  claim leaves[b].section != number or leaves[b].layer.cell != cell
}

proof fn a_fold_has_another_end(leaves: [Leaf], sheets: [Folded], a: Int) {
  require is_made_of(leaves, sheets), 0 <= a < leaves.size, leaves[a].has_fold(:left)

  claim any b in 0..leaves.size { binding.share_a_fold(leaves[a], leaves[b], :left) }

  spec number = leaves[a].section
  spec cell = leaves[a].layer.neighbor(:left)
  spec own = from_section(leaves, number)
  prove sheets[number].layers.count(layer => layer.cell == cell) == 1
  prove any leaf in own { leaf.layer.cell == cell }
}

pub proof fn each_spine_fold_has_two_ends(leaves: [Leaf], sheets: [Folded]) {
  require is_made_of(leaves, sheets)

  claim spine_folds_are_paired(leaves)

  prove every a in 0..leaves.size {
    if leaves[a].has_fold(:left) {
      any b in 0..leaves.size { binding.share_a_fold(leaves[a], leaves[b], :left) }
    }
  } by {
    a_fold_has_another_end(leaves, sheets, a)
  }

  // A fold runs both ways, by Folded's claim that nothing is torn. It has just one other end,
  // since no leaf is in the booklet twice.
  prove every b in 0..leaves.size {
    every a in 0..b {
      leaves[a].section != leaves[b].section or leaves[a].layer.cell != leaves[b].layer.cell
    }
  } by {
    no_leaf_is_repeated(leaves, sheets, a, b)
  }
}
