// Why gathering never loses, repeats or reorders a section's leaves.
part of gathering

// A section that's bound once has all its leaves in the booklet, once each and in the order that
// they were folded. One that isn't bound has none.
pub proof fn gathering_keeps_a_section(part: Part, sections: [List<Leaf>], number: Size) {
  require every at, leaves in sections {
    every leaf in leaves { leaf.section == at }
  }

  require part.uses(number) <= 1

  claim from_section(gathered(part, sections), number)
    == if part.uses(number) == 1 { sections.get(number) else [] } else { [] }

  if part.assembly is :stack(parts) | :nest(parts) {
    spec own = sections.get(number) else []
    spec piles = parts.map(next => gathered(next, sections))
    spec uses = parts.map(next => next.uses(number))
    prove every next in parts {
      from_section(gathered(next, sections), number)
        == if next.uses(number) == 1 { own } else { [] }
    } by {
      gathering_keeps_a_section(next, sections, number)
    }

    joining_keeps_a_section(piles, uses, own, number)
    prove uses.sum() == part.uses(number)
    flat_map_same(piles, pile => pile, parts, next => gathered(next, sections))
  }
}

// `uses` says how often each pile has the section, whose leaves are `own`.
proof fn joining_keeps_a_section(piles: [[Leaf]], uses: [Int], own: [Leaf], number: Int) {
  require piles.size == uses.size, uses.sum() <= 1
  require every at, pile in piles {
    uses[at] >= 0 and from_section(pile, number) == if uses[at] == 1 { own } else { [] }
  }

  spec expected = if uses.sum() == 1 { own } else { [] }
  claim from_section(piles.flat_map(pile => pile), number) == expected
  claim from_section(nested(piles), number) == expected

  if not piles.is_empty() {
    prove uses.sum() == uses[0] + uses[1..].sum()
    prove uses[1..].sum() >= 0
    joining_keeps_a_section(piles[1..], uses[1..], own, number)
    spec half = piles[0].size / 2
    prove from_section(piles[0], number)
      == from_section(piles[0][..half], number) + from_section(piles[0][half..], number)
    prove piles.flat_map(pile => pile) == piles[0] + piles[1..].flat_map(pile => pile)
  }
}

pub spec fn is_cut_from(leaves: [Leaf], number: Size, sheet: Folded) -> Bool {
  leaves == sheet.layers.map(layer => Leaf { section: number, grid: sheet.grid, layer })
}

// `sheets` has each section's sheet.
spec fn are_leaves_of(sections: [List<Leaf>], sheets: [Folded]) -> Bool {
  sections.size == sheets.size
    and every number, sheet in sheets { is_cut_from(sections[number], number, sheet) }
}

pub spec fn comes_from(leaf: Leaf, sheets: [Folded]) -> Bool {
  sheets.get(leaf.section) is some(sheet)
    and leaf.grid == sheet.grid
    and sheet.layers.has(leaf.layer)
}

// Is true if the booklet is made of just these sheets, with each one's leaves once and in order.
pub spec fn is_made_of(leaves: [Leaf], sheets: [Folded]) -> Bool {
  (every leaf in leaves { comes_from(leaf, sheets) })
    and every number, sheet in sheets { is_cut_from(from_section(leaves, number), number, sheet) }
}

pub proof fn each_leaf_is_gathered_once(booklet: Part, sections: [List<Leaf>], sheets: [Folded]) {
  require are_leaves_of(sections, sheets)
  require every number: Size { booklet.uses(number) == Int(number < sheets.size) }

  spec leaves = gathered(booklet, sections)
  claim is_made_of(leaves, sheets)

  prove every number: Size {
    from_section(leaves, number) == (sections.get(number) else [])
  } by {
    gathering_keeps_a_section(booklet, sections, number)
  }

  prove every leaf in leaves { from_section(leaves, leaf.section).has(leaf) }
}
