// The lists after `recto`, `verso` and `color`. They may come before `pages`, and before the
// sections that they name, so not all of a list can be judged where it's read.
import ./mistakes { Mistake }
import ./paging { Hand, Page }
import ./paper { Side }
import ./tokens { Mention, Numeral, Reader }

// A page number in a list. `is_before_thousands` is true of the 1 in 1,024.
pub data Listed { numeral: Numeral, is_before_thousands: Bool }

fn read_listed(edit input: Reader) -> Listed {
  numeral = input.numeral()
  Listed { numeral, is_before_thousands: input.digits_after_comma() == 3 }
}

// Under 1,000 pages, no page number has a thousands comma, so 1,100 can only be two pages. In a
// longer plan the comma is refused here, before the digits after it can make a mistake of their
// own.
fn Listed.page(self, page_count: Page?) -> Mention {
  mention = @numeral.page()
  if @is_before_thousands and page_count is some(count) and count >= 1000 {
    fail Mistake {
      at: @numeral.end,
      message: "this could be one page number or two; drop the comma, or put a space after it",
    }
  }

  mention
}

pub type Request =
  | hand(Hand, Listed)
  | color_pages(first: Listed, last: Listed)
  | color_side(section: Text, at: Size, side: Side)

fn Request.has_thousands_comma(self) -> Bool {
  match self {
    :hand(_, listed) => listed.is_before_thousands
    :color_pages(first, last) => first.is_before_thousands or last.is_before_thousands
    :color_side(_, _, _) => false
  }
}

// PAGE
pub fn read_hand(edit input: Reader, hand: Hand) -> Request { :hand(hand, read_listed(edit input)) }

// PAGE, PAGE-PAGE, SECTION front or SECTION back
pub fn read_color(edit input: Reader) -> Request {
  if not input.is_at_digit() {
    (name, at) = input.word("a page number or a section")
    return :color_side(name, at, input.keyword("front or back", word => Side.from_name(word)))
  }

  first = read_listed(edit input)
  :color_pages(first, if input.eat_symbol("-") { read_listed(edit input) } else { first })
}

pub type ColorRequest = pages(first: Page, last: Page) | side(section: Size, side: Side)

// What the lists ask for. The pages and sections that they name may not exist.
pub type Lists {
  pub readonly hands: Map<Int, Hand> = Map(),
  pub readonly color_pages: List<ColorRequest> = [],
  pub readonly color_sides: List<(Text, Size, Side)> = [],
  pub readonly mentions: List<Mention> = [],
  waiting: List<Request> = [],
}

pub fn Lists.new() -> Lists { Lists {} }

// A request with a thousands comma has to wait for the page count. So do all those after it, to
// keep their mistakes in the order of the text.
pub fn Lists.add(edit self, take request: Request) {
  if @waiting.is_empty() and not request.has_thousands_comma() {
    @judge(request, none)
  } else {
    @waiting.push(request)
  }
}

// `page_count` is none if the plan couldn't be read that far.
pub fn Lists.judge_waiting(edit self, page_count: Page?) {
  for request in replace(edit @waiting, []) { @judge(request, page_count) }
}

fn Lists.judge(edit self, request: Request, page_count: Page?) {
  match request {
    :hand(hand, listed) => {
      Mention { page, at } = listed.page(page_count)
      if @hands.get_or_insert(page, hand) != hand {
        fail Mistake { at, message: "page {page} can't be both a recto and a verso" }
      }

      @mentions.push(Mention { page, at })
    }
    :color_pages(start, end) => {
      first = start.page(page_count)
      last = end.page(page_count)
      if last.page < first.page {
        fail Mistake { at: first.at, message: "this range runs backward" }
      }

      @color_pages.push(:pages(first.page, last.page))
      @mentions.extend([first, last])
    }
    :color_side(name, at, side) => @color_sides.push((name, at, side))
  }
}
