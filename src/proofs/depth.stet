// Why one pass through the booklet finds the spine folds around each leaf.
part of depth

proof fn one_fold_ends_at_a_leaf(leaves: [Leaf], stocks: [Stock], before: Int, at: Int) {
  require spine_folds_are_paired(leaves), 0 <= before <= at < leaves.size

  claim thickness_across(leaves, stocks, before, at)
    == thickness_across(leaves, stocks, before, at + 1)
      + if any other in 0..before { are_hinged(leaves, at, other) } {
        thickness_of(leaves[at], stocks)
      } else {
        0
      }

  if before > 0 { one_fold_ends_at_a_leaf(leaves, stocks, before - 1, at) }
}
