fn shown(paging: Paging, positions: Size) -> Text {
  paginate(paging, positions)
    .map(page => if page is some(number) { "{number}" } else { "-" })
    .join(" ")
}

test "spare positions go at the end, or before the given page" {
  expect shown(Paging { pages: 4 }, 4) == "1 2 3 4"
  expect shown(Paging { pages: 5 }, 8) == "1 2 3 4 5 - - -"
  expect shown(Paging { pages: 5, blanks_before: 4 }, 8) == "1 2 3 - - - 4 5"
  expect shown(Paging { pages: 2, blanks_before: 1 }, 4) == "- - 1 2"
}

test "a blank moves a page to its hand" {
  hands = Map<Int, Hand>.of_pairs([(2, :recto), (3, :verso), (5, :recto)])
  expect shown(Paging { pages: 5, hands }, 8) == "1 - 2 3 4 - 5 -"
  expect shown(Paging { pages: 5, hands, blanks_before: 4 }, 8) == "1 - 2 3 - 4 5 -"
  expect shown(Paging { pages: 5, hands }, 6) fails :for_blanks(2)
}

test "pages that don't fit are refused" {
  expect shown(Paging { pages: 5 }, 4) fails :for_pages
  expect shown(Paging { pages: Int.max_value() }, 4) fails :for_pages
}

// Tries every way to put the pages from this one on into the positions from this one on.
fn can_fit(paging: Paging, page: Int, position: Int, positions: Int) -> Bool {
  if page > paging.pages { return true }
  if position == positions { return false }

  is_wrong_hand = paging.hands.get(page) == [Hand.verso, Hand.recto][position % 2]
  (not is_wrong_hand and can_fit(paging, page + 1, position + 1, positions))
    or can_fit(paging, page, position + 1, positions)
}

test "every small plan is refused only if it can't fit, and is told the fewest blanks that would" {
  for pages in 1..=5 {
    for choice in 0..3.pow(pages) {
      var hands = Map<Int, Hand>()
      for page in 1..=pages {
        if Hand.all.get(choice / 3.pow(page - 1) % 3) is some(hand) { hands[page] = hand }
      }

      for before in 0..=pages {
        paging = Paging { pages, hands, blanks_before: Page.of(before) }
        for positions in 2..=10 by 2 {
          fits = {
            _ = paginate(paging, positions)
            true
          } catch problem {
            expect (problem == :for_pages) == (pages > positions)
            if problem is :for_blanks(count) {
              expect can_fit(paging, 1, 0, pages + count)
              expect not can_fit(paging, 1, 0, pages + count - 1)
            }

            false
          }

          expect fits == can_fit(paging, 1, 0, positions)
        }
      }
    }
  }
}
