// Deciding which page goes at each position in the booklet, and where the blanks go.
//
// Position 0 is the front of the first leaf, position 1 is its back, and so on.

pub type Page = Int where it >= 1

// A recto is a right-hand page, which is the front of a leaf.
pub type Hand = recto | verso

pub fn hand_at(position: Int) -> Hand {
  if position % 2 == 0 { :recto } else { :verso }
}

pub data Paging {
  pages: Page,
  blanks_before: Page? = none,    // Spare positions go before this page, or else at the very end.
  hands: Map<Int, Hand> = Map(),  // These pages have to be on the given hand.
} where (blanks_before else 1) <= pages

fn Paging.allows(self, page: Int, position: Int) -> Bool {
  @hands.get(page) is not some(hand) or hand == hand_at(position)
}

pub type NoRoom = for_pages | for_blanks(Size)

pub spec fn without_blanks(booklet: [Page?]) -> [Int] {
  booklet.flat_map(slot => if slot is some(page) { [Int(page)] } else { [] })
}

// Is true if the two are consecutive pages, or either is a blank.
pub spec fn follows(first: Page?, second: Page?) -> Bool {
  if first is some(a) and second is some(b) { b == a + 1 } else { true }
}

// Is true if these would do as the positions of page 1, page 2 and so on.
pub spec fn is_arrangement(places: [Int], paging: Paging, positions: Int) -> Bool {
  places.size == paging.pages and every at, place in places {
    0 <= place < positions
      and (at == 0 or places[at - 1] < place)
      and if paging.hands.get(at + 1) is some(hand) { (hand == :recto) == (place % 2 == 0) }
  }
}

spec fn can_arrange(paging: Paging, positions: Int) -> Bool {
  any places: List<Int> { is_arrangement(places, paging, positions) }
}

proof fn places_rise(places: [Int], paging: Paging, positions: Int, at: Int) {
  require is_arrangement(places, paging, positions), 0 <= at < places.size

  claim places[at] >= at

  if at > 0 { places_rise(places, paging, positions, at - 1) }
}

// Returns how many blanks `recto` and `verso` call for, with each page as early as it can be.
fn fewest_blanks(paging: Paging) -> Size {
  require paging.pages <= Size.max_items()  // An arrangement is a list, with a place for each.
  claim can_arrange(paging, paging.pages + result)
  claim not can_arrange(paging, paging.pages + result - 1)

  var blanks = 0
  spec var earliest: [Int] = []
  for at in 0..paging.pages {
    invariant 0 <= blanks <= at and earliest.size == at
    invariant every done, place in earliest {
      0 <= place < at + blanks
        and (done == 0 or earliest[done - 1] < place)
        and if paging.hands.get(done + 1) is some(hand) { (hand == :recto) == (place % 2 == 0) }
    }

    // However much room there is, no arrangement has a page any earlier.
    invariant every places: List<Int> {
      if at > 0 and is_arrangement(places, paging, Int.max_value()) {
        places[at - 1] >= at - 1 + blanks
      }
    }

    if not paging.allows(at + 1, at + blanks) { blanks += 1 }
    spec earliest = earliest + [at + blanks]
  }

  // Those earliest places show that this many blanks would do.
  prove is_arrangement(earliest, paging, paging.pages + blanks)
  blanks
}

// Returns the page at each position, or none for a blank.
pub fn paginate(paging: Paging, positions: Size) -> List<Page?> {
  claim if succeeds { result.size == positions }

  // The pages count up from 1 to the last, with none missing or repeated.
  claim if succeeds { without_blanks(result) == range_list(1, paging.pages + 1) }

  // Pages that follow one another, as on the two faces of a leaf, are consecutive.
  claim if succeeds {
    every at in 1..result.size { follows(result[at - 1], result[at]) }
  }

  // A page that has to be a recto is on the front of its leaf, and a verso is on the back.
  claim if succeeds {
    every at, slot in result {
      if slot is some(page) and paging.hands.get(page) is some(hand) {
        (hand == :recto) == (at % 2 == 0)
      }
    }
  }

  // Pages are refused only if no arrangement of blanks would fit them.
  claim if fails {
    every places: List<Int> { not is_arrangement(places, paging, positions) }
  }

  // The blanks that a refusal tells of would do, and no fewer would.
  claim if fails NoRoom.for_blanks(count) {
    can_arrange(paging, paging.pages + count) and not can_arrange(paging, paging.pages + count - 1)
  }

  prove every places: List<Int> {
    if is_arrangement(places, paging, positions) { places[paging.pages - 1] >= paging.pages - 1 }
  } by {
    places_rise(places, paging, positions, paging.pages - 1)
  }

  if paging.pages > positions { fail NoRoom.for_pages }

  // The pages before the spare positions go as early as they can, and the rest as late as they can.
  split = paging.blanks_before else (paging.pages + 1)
  var front = List<Page?>()
  for page in 1..split {
    invariant every at in 1..front.size { follows(front[at - 1], front[at]) }
    invariant every places: List<Int> {
      if page > 1 and is_arrangement(places, paging, positions) {
        front.size - 1 <= places[page - 2]
      }
    }

    invariant (page == 1) == front.is_empty()
    invariant front.is_empty() or front[front.size - 1] == page - 1
    invariant without_blanks(front) == range_list(1, page)
    invariant every at, slot in front {
      if slot is some(placed) { paging.allows(placed, at) }
    }

    if not paging.allows(page, front.size) { front.push(none) }
    front.push(page)
  }

  var back = List<Page?>()
  for page in reverse split..paging.pages + 1 {
    invariant every at in 1..back.size { follows(back[at], back[at - 1]) }
    invariant every places: List<Int> {
      if page <= paging.pages and is_arrangement(places, paging, positions) {
        positions - back.size >= places[page - 1]
      }
    }

    invariant (page == paging.pages + 1) == back.is_empty()
    invariant back.is_empty() or back[back.size - 1] == page
    invariant without_blanks(back.reversed()) == range_list(page, paging.pages + 1)
    invariant every at, slot in back {
      if slot is some(placed) { paging.allows(placed, positions - 1 - at) }
    }

    if not paging.allows(page, positions - 1 - back.size) { back.push(none) }
    back.push(page)
  }

  spare = positions - front.size - back.size
  if spare < 0 { fail NoRoom.for_blanks(fewest_blanks(paging)) }

  front.grow_by(spare, none)
  front + back.reversed()
}
