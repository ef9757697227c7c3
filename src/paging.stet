// Deciding which page goes at each position in the booklet, and where the blanks go.
//
// Position 0 is the front of the first leaf, position 1 is its back, and so on.

pub type Page = Int where it >= 1

// A recto is a right-hand page, which is the front of a leaf.
pub type Hand = recto | verso

pub fn hand_at(position: Int) -> Hand {
  if position % 2 == 0 { :recto } else { :verso }
}

pub data Paging {
  pages: Page,
  blanks_before: Page? = none,    // Spare positions go before this page, or else at the very end.
  hands: Map<Int, Hand> = Map(),  // These pages have to be on the given hand.
} where (blanks_before else 1) <= pages

fn Paging.allows(self, page: Int, position: Int) -> Bool {
  @hands.get(page) is not some(hand) or hand == hand_at(position)
}

pub type NoRoom = for_pages | for_blanks(Size)

// Returns the page at each position, or none for a blank.
pub fn paginate(paging: Paging, positions: Size) -> List<Page?> {
  if paging.pages > positions { fail NoRoom.for_pages }

  // The pages before the spare positions go as early as they can, and the rest as late as they can.
  split = paging.blanks_before else (paging.pages + 1)
  var front = List<Page?>()
  for page in 1..split {
    if not paging.allows(page, front.size) { front.push(none) }
    front.push(page)
  }

  var back = List<Page?>()
  for page in reverse split..paging.pages + 1 {
    if not paging.allows(page, positions - 1 - back.size) { back.push(none) }
    back.push(page)
  }

  spare = positions - front.size - back.size
  if spare < 0 {
    fail NoRoom.for_blanks(front.size + back.size - paging.pages)
  }

  front.grow_by(spare, none)
  front + back.reversed()
}
