// Putting pages on real paper, in millimeters.
import ./paper { Edge }

// A plan's lengths have three decimal places, and centering one takes a fourth.
pub type Mm = Decimal(4)

pub fn written(length: Mm) -> Text { length.text().without_trailing_zeros() }

pub fn written_size(width: Mm, height: Mm) -> Text { "{written(width)} x {written(height)}" }

pub const max_length = 10_000

// A length that a plan can give.
pub type Length = Mm where 0 <= it <= Mm(max_length) and it.units % 10 == 0

pub data Dimensions { width: Length, height: Length } where width > 0 and height > 0

// How the press turns a sheet over to print its back. To tumble is to turn head to foot.
pub type Turn = like_a_page | tumble

// Returns where an edge of the sheet's front is, once the sheet has been turned.
pub fn Turn.moves(self, edge: Edge) -> Edge {
  match self {
    :like_a_page => edge.from_behind()
    :tumble => edge.from_behind().opposite()
  }
}

// What a plan calls a paper. `gripper` is the height of a strip along the bottom that takes no ink.
pub data Stock {
  name: Text,
  size: Dimensions,
  gripper: Length = 0,
  thickness: Length = 0,
  turn: Turn = :like_a_page,
}

pub data Sizes {
  page: Dimensions,             // once it's trimmed
  allowance: Length,            // what's cut off at each trimmed edge
  bleed: Length? = none,        // how far a page is printed past each trimmed edge
  stocks: Frozen<List<Stock>>,  // for each section, shared by the plan and its layout
}
