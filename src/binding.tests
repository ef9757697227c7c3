import ./helpers { crease, half }
import ./paper { Step }

fn section(number: Size, steps: [Step]) -> List<Leaf> { leaves_of(number, paper.fold_sheet(steps)) }

fn folio(number: Size) -> List<Leaf> { section(number, [half(:left)]) }

fn quarto(number: Size) -> List<Leaf> { section(number, [half(:top), half(:left)]) }

test "a nested section goes in the center" {
  leaves = nest(quarto(0), folio(1)) else panic("a quarto has a center")
  expect leaves.map(leaf => leaf.section) == [0, 0, 1, 1, 0, 0]
  expect nest(leaves, folio(2)) is not none
}

test "nothing can be nested in a stack, or in a section whose last fold isn't the spine" {
  expect nest(folio(0) + folio(1), folio(2)) is none
  expect nest(section(0, [half(:left), half(:top)]), folio(1)) is none
  expect nest(section(0, [half(:right)]), folio(1)) is none
  expect nest(section(0, []), folio(1)) is none
}

test "nothing can be nested in a center that another fold holds shut" {
  // The right end is rolled in twice, so that its first crease lies inside the spine.
  rolled = section(0, [crease(:right, 1, 4), crease(:right, 1, 3), half(:left)])
  expect rolled[0].is_joined(rolled[3], :left) and rolled[1].is_joined(rolled[2], :left)
  expect nest(rolled, folio(1)) is none
}

test "a fold that isn't trimmed is refused" {
  expect trim(quarto(0), []) fails :untrimmed_fold(:top, 0, 1)
  expect trim(quarto(0), [:left, :right, :bottom]) fails :untrimmed_fold(:top, 0, 1)
  expect trim(folio(0) + quarto(1), [:right]) fails :untrimmed_fold(:top, 2, 3)

  octavo = section(0, [half(:left), half(:top), half(:left)])
  expect closed_edges(octavo, []) == [:top, :right]
  expect closed_edges(octavo, [:top]) == [:right]
}

test "a leaf with no fold at the spine needs a glued spine" {
  zigzag = section(0, [crease(:left, 1, 3), half(:right, :under)])
  expect trim(zigzag, [:right]) fails :loose_leaf(2)
  expect trim(zigzag, [:right, :left]) == :glue
}

test "the spine decides the binding" {
  expect trim(folio(0), []) == :staples
  expect trim(quarto(0), [:top]) == :staples
  expect trim(folio(0) + folio(1), []) == :thread
  expect trim(folio(0), [:left]) == :glue
}
