// The lists after `recto`, `verso` and `color`. They may come before `pages`, and before the
// sections that they name. So each item is kept as it's written, and judged once the plan is read.
import ./mistakes { Mistake }
import ./paging { Hand, Page }
import ./paper { Side }
import ./tokens { Mention, Numeral, Reader }

// A page number in a list. `is_before_thousands` is true of the 1 in 1,024.
pub data Listed { numeral: Numeral, is_before_thousands: Bool }

fn read_listed(edit input: Reader) -> Listed {
  numeral = input.numeral()
  Listed { numeral, is_before_thousands: input.digits_after_comma() == 3 }
}

// Under 1,000 pages, no page number has a thousands comma, so 1,100 can only be two pages. In a
// longer plan the comma is refused here, before the digits after it can make a mistake of their
// own.
fn Listed.page(self, page_count: Page?) -> Mention {
  mention = @numeral.page()
  if @is_before_thousands and page_count is some(count) and count >= 1000 {
    fail Mistake {
      at: @numeral.end,
      message: "this could be one page number or two; drop the comma, or put a space after it",
    }
  }

  mention
}

pub type Request =
  | hand(Hand, Listed)
  | color_pages(first: Listed, last: Listed)
  | color_side(section: Text, at: Size, side: Side)

// PAGE
pub fn read_hand(edit input: Reader, hand: Hand) -> Request { :hand(hand, read_listed(edit input)) }

// PAGE, PAGE-PAGE, SECTION front or SECTION back
pub fn read_color(edit input: Reader) -> Request {
  if not input.is_at_digit() {
    (name, at) = input.word("a page number or a section")
    return :color_side(name, at, input.keyword("front or back", word => Side.from_name(word)))
  }

  first = read_listed(edit input)
  :color_pages(first, if input.eat_symbol("-") { read_listed(edit input) } else { first })
}

pub type ColorRequest = pages(first: Page, last: Page) | side(section: Size, side: Side)

// What the lists ask of their pages.
pub data AskedPages {
  hands: Map<Int, Hand> = Map(),
  color: List<ColorRequest> = [],
  mentions: List<Mention> = [],
}

// Fails at the first mistake in the text. `page_count` is none if the plan wasn't read that far.
pub fn asked_pages(requests: [Request], page_count: Page?) -> AskedPages {
  var asked = AskedPages {}
  for request in requests {
    match request {
      :hand(hand, listed) => {
        Mention { page, at } = listed.page(page_count)
        if asked.hands.get_or_insert(page, hand) != hand {
          fail Mistake { at, message: "page {page} can't be both a recto and a verso" }
        }

        asked.mentions.push(Mention { page, at })
      }
      :color_pages(start, end) => {
        first = start.page(page_count)
        last = end.page(page_count)
        if last.page < first.page {
          fail Mistake { at: first.at, message: "this range runs backward" }
        }

        asked.color.push(:pages(first.page, last.page))
        asked.mentions.extend([first, last])
      }
      :color_side(_, _, _) => {}  // This names no page.
    }
  }

  asked
}
