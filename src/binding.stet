// What can be done with a pile of leaves: nesting others in it, and trimming it. The spine is the
// left edge.
import ./paper { Cell, Edge, Folded, Grid, Layer }

// A layer of a section's sheet. A list of leaves runs from the front of the booklet to the back.
pub data Leaf { section: Size, grid: Grid, layer: Layer }

pub fn leaves_of(section: Size, sheet: Folded) -> List<Leaf> {
  sheet.layers.map(layer => Leaf { section, grid: sheet.grid, layer })
}

// If this is false, the sheet's own edge is there.
pub fn Leaf.has_fold(self, edge: Edge) -> Bool { @grid.has(@layer.neighbor(edge)) }

pub fn Leaf.is_joined(self, other: Leaf, edge: Edge) -> Bool {
  @section == other.section and @layer.neighbor(edge) == other.layer.cell
}

// Is true if the paper runs from one leaf into the other, around this edge of the booklet.
pub spec fn share_a_fold(a: Leaf, b: Leaf, edge: Edge) -> Bool {
  a.section == b.section and a.layer.runs_on_to(b.layer.cell, edge)
}

// Is true if the leaves pair off around the middle, with each pair joined at the spine.
spec fn pairs_off(leaves: [Leaf]) -> Bool {
  leaves.size % 2 == 0 and every at in 0..leaves.size / 2 {
    share_a_fold(leaves[at], leaves[leaves.size - 1 - at], :left)
  }
}

// Is true if the leaves pair off around the middle, and no other fold crosses it.
pub spec fn has_center(leaves: [Leaf]) -> Bool {
  opaque

  middle = leaves.size / 2
  pairs_off(leaves) and every later in leaves[middle..] {
    every earlier in leaves[..middle] {
      every edge: Edge { edge == :left or not share_a_fold(later, earlier, edge) }
    }
  }
}

pub spec fn wrapped(outer: [Leaf], inner: [Leaf]) -> [Leaf] {
  outer[..outer.size / 2] + inner + outer[outer.size / 2..]
}

const open_edges: [Edge; 3] = [:top, :right, :bottom]

// Returns whether every leaf has a spine fold, and those folds all lie inside one another.
fn has_one_spine_fold(leaves: [Leaf]) -> Bool {
  claim result == pairs_off(leaves)

  if leaves.size % 2 != 0 { return false }

  for at, leaf in leaves[..leaves.size / 2] {
    if not leaf.is_joined(leaves[leaves.size - 1 - at], :left) { return false }
  }

  true
}

// Returns whether the leaves can be opened in the middle before they're trimmed, with every spine
// fold lying around that opening. That's what it takes to insert a section, or to drive a staple.
fn opens_at_center(leaves: [Leaf]) -> Bool {
  claim result == has_center(leaves)

  if not has_one_spine_fold(leaves) { return false }

  middle = leaves.size / 2
  var front_half = Set<(Size, Cell)>()
  for at, leaf in leaves[..middle] {
    invariant every done in 0..at {
      front_half.has((leaves[done].section, leaves[done].layer.cell))
    }

    invariant every key in front_half {
      any done in 0..at { key == (leaves[done].section, leaves[done].layer.cell) }
    }

    front_half.add((leaf.section, leaf.layer.cell))
  }

  prove every edge: Edge { open_edges.has(edge) == (edge != :left) }

  // Any other fold from one half to the other would hold the middle shut.
  leaves[middle..].all(leaf => {
    open_edges.all(edge => not front_half.has((leaf.section, leaf.layer.neighbor(edge))))
  })
}

// Returns none if `outer` has no center to put anything in.
pub fn nest(outer: [Leaf], inner: [Leaf]) -> List<Leaf>? {
  claim (result is not none) == has_center(outer)
  claim if result is some(nested) { nested == wrapped(outer, inner) }

  // No leaf is lost or repeated.
  claim if result is some(nested) {
    every leaf: Leaf {
      nested.count_of(leaf) == outer.count_of(leaf) + inner.count_of(leaf)
    }
  }

  if not opens_at_center(outer) { return none }

  var leaves = copy outer[..outer.size / 2]
  leaves.extend(inner)
  leaves.extend(outer[outer.size / 2..])
  leaves
}

// What can hold the trimmed booklet together.
pub type Binding =
  | staples                 // All the spine folds lie inside one another.
  | staples_after_trimming  // They do, but another fold holds the center shut until it's cut off.
  | thread                  // The spine has folds side by side.
  | glue                    // The spine is trimmed off.

// Leaves are given by their positions in the booklet.
pub type TrimError = untrimmed_fold(edge: Edge, leaf: Size, other: Size) | loose_leaf(Size)

// Returns the edges, apart from the spine, that have a fold and aren't trimmed.
pub fn closed_edges(leaves: [Leaf], trimmed: [Edge]) -> List<Edge> {
  open_edges.filter(edge => not trimmed.has(edge) and leaves.any(leaf => leaf.has_fold(edge)))
}

pub fn trim(leaves: [Leaf], trimmed: [Edge]) -> Binding {
  // It's accepted exactly when no fold is left but the spine's, and no leaf can fall out.
  claim succeeds == (every leaf in leaves {
    (every edge: Edge {
      edge == :left or trimmed.has(edge) or not leaf.has_fold(edge)
    }) and (trimmed.has(:left) or leaf.has_fold(:left))
  })

  // A complaint about a fold names two leaves that it joins, and an edge that still needs trimming.
  claim if fails TrimError.untrimmed_fold(edge, at, other) {
    at < leaves.size
      and other < leaves.size
      and share_a_fold(leaves[at], leaves[other], edge)
      and edge != :left
      and not trimmed.has(edge)
  }

  claim if succeeds { (result == :glue) == trimmed.has(:left) }
  claim if succeeds {
    (result == :staples) == (has_center(leaves) and not trimmed.has(:left))
  }

  claim if succeeds {
    (result == :thread) == (not pairs_off(leaves) and not trimmed.has(:left))
  }

  if closed_edges(leaves, trimmed).first() is some(edge) {
    at = leaves.find_where(leaf => leaf.has_fold(edge)) else panic("a closed edge has no fold")
    other = leaves.find_where(leaf => leaves[at].is_joined(leaf, edge))
      else panic("part of a sheet is missing")
    fail TrimError.untrimmed_fold(edge, at, other)
  }

  if trimmed.has(:left) { return :glue }
  if leaves.find_where(leaf => not leaf.has_fold(:left)) is some(at) {
    fail TrimError.loose_leaf(at)
  }

  if not has_one_spine_fold(leaves) { return :thread }
  if opens_at_center(leaves) { :staples } else { :staples_after_trimming }
}
