// Why one pass through the booklet finds the spine folds around each leaf.
part of measure

spec fn are_hinged(leaves: [Leaf], a: Int, b: Int) -> Bool {
  0 <= a < leaves.size
    and 0 <= b < leaves.size
    and binding.share_a_fold(leaves[a], leaves[b], :left)
}

// Is true if each leaf that has a fold at the spine is joined there to exactly one other leaf.
pub spec fn are_paired(leaves: [Leaf]) -> Bool {
  (every a in 0..leaves.size {
    leaves[a].has_fold(:left) == any b in 0..leaves.size { are_hinged(leaves, a, b) }
  })
    and every a in 0..leaves.size {
      every b in 0..leaves.size {
        are_hinged(leaves, a, b) == are_hinged(leaves, b, a)
          and (a == b
            or leaves[a].section != leaves[b].section
            or leaves[a].layer.cell != leaves[b].layer.cell)
      }
    }
}

spec fn thickness_of(leaf: Leaf, stocks: [Stock]) -> Int {
  if stocks.get(leaf.section) is some(stock) { stock.thickness.units } else { 0 }
}

// Adds up the spine folds that run from a leaf before position `before` to one at `from` or later.
spec fn thickness_across(leaves: [Leaf], stocks: [Stock], before: Int, from: Int) -> Int {
  claim result >= 0

  if not (0 < before <= leaves.size) { return 0 }

  is_across = any other in from..leaves.size { are_hinged(leaves, before - 1, other) }
  thickness_across(leaves, stocks, before - 1, from)
    + if is_across { thickness_of(leaves[before - 1], stocks) } else { 0 }
}

proof fn one_fold_ends_at_a_leaf(leaves: [Leaf], stocks: [Stock], before: Int, at: Int) {
  require are_paired(leaves), 0 <= before <= at < leaves.size

  claim thickness_across(leaves, stocks, before, at)
    == thickness_across(leaves, stocks, before, at + 1)
      + if any other in 0..before { are_hinged(leaves, at, other) } {
        thickness_of(leaves[at], stocks)
      } else {
        0
      }

  if before > 0 { one_fold_ends_at_a_leaf(leaves, stocks, before - 1, at) }
}
