// Reading the words, numbers, lengths and lists that a plan's statements are made of.
import scan
import unicode
import ./mistakes { Mistake, expected }
import ./paging { Page }
import ./press { Dimensions, Length, Mm }

// The text that's left.
pub type Reader { input: scan.Scanner }

pub fn Reader.new(text: Str) -> Reader {
  Reader { input: scan.new(text, scan.Comments { line: "#" }) }
}

const digits = ascii_set("0123456789")

// Skips spaces and comments, and returns where the next token starts.
pub fn Reader.next_offset(edit self) -> Size {
  _ = @input.skip_to_token()
  @input.offset()
}

pub fn Reader.is_at_end(edit self) -> Bool { @input.skip_to_token() is none }

// Reads this symbol only if it comes next.
pub fn Reader.eat_symbol(edit self, symbol: Str) -> Bool { @input.eat_token(symbol) }

pub fn Reader.symbol(edit self, symbol: Str) {
  at = @next_offset()
  if not @input.eat(symbol) { fail expected(at, "\"{symbol}\"") }
}

pub fn Reader.is_at_digit(edit self) -> Bool { @input.skip_to_token() is some('0'..='9') }

fn continues_a_word(c: Char) -> Bool { unicode.is_letter(c) or c is '0'..='9' | '_' | '-' }

// Reads a keyword or a name. `what` says what belongs here, in case there's neither.
pub fn Reader.word(edit self, what: Str) -> (Text, Size) {
  at = @next_offset()
  if @input.peek() is not some(first) or not unicode.is_letter(first) { fail expected(at, what) }

  word = @input.eat_chars_while(continues_a_word)
  (word, at)
}

// Reads this keyword only if it comes next, and isn't the start of a longer word.
pub fn Reader.eat_word(edit self, keyword: Str) -> Bool {
  _ = @input.skip_to_token()
  var ahead = copy @input
  ahead.eat_chars_while(continues_a_word) == keyword and @input.eat(keyword)
}

// Is like `eat_word`, except that only an ASCII letter makes a longer word.
pub fn Reader.eat_letters(edit self, keyword: Str) -> Bool {
  @input.eat_keyword(keyword, ascii_set_where(c => c.is_letter()))
}

pub fn Reader.keyword<T: Owned>(edit self, what: Str, meaning: fn(Str) -> T?) -> T {
  (word, at) = @word(what)
  meaning(word) else fail expected(at, "{what}, but found \"{word}\"")
}

// The digits from `at` to `end`, which are judged only when their value is asked for. There are
// none if something else stood in a number's place.
pub type Numeral { parsed: Int?, pub readonly at: Size, pub readonly end: Size }

pub fn Reader.numeral(edit self) -> Numeral {
  at = @next_offset()
  parsed = @input.eat_while(digits).to_int()
  Numeral { parsed, at, end: @input.offset() }
}

pub fn Numeral.value(self, what: Str) -> Int {
  if @at == @end { fail expected(@at, what) }

  @parsed else fail Mistake { at: @at, message: "this number is too large" }
}

// A page number, and where the plan has it.
pub data Mention { page: Page, at: Size }

pub fn Numeral.page(self) -> Mention {
  page = Page.of(@value("a page number"))
    else fail Mistake { at: @at, message: "pages count from 1" }
  Mention { page, at: @at }
}

// If a comma is the very next thing, returns how many digits follow it, and otherwise 0.
pub fn Reader.digits_after_comma(self) -> Size {
  var ahead = copy @input
  if ahead.eat(",") { ahead.eat_while(digits).size } else { 0 }
}

pub fn Reader.length(edit self) -> Length {
  at = @next_offset()
  if not @is_at_digit() { fail expected(at, "a length in millimeters") }

  @input.skip_while(digits)
  if @input.eat(".") and not (1 <= @input.eat_while(digits).size <= 3) {
    fail expected(at, "one to three digits after the decimal point")
  }

  if @digits_after_comma() > 0 {
    fail Mistake { at, message: "a length takes a decimal point, and never a comma" }
  }

  too_long = Mistake { at, message: "a length can be at most {press.max_length.with_commas()} mm" }
  Length.of(Mm.read(@input.text_since(at)) else fail too_long) else fail too_long
}

fn Reader.length_above_zero(edit self, what: Str) -> Length {
  at = @next_offset()
  length = @length()
  if length == 0 { fail Mistake { at, message: "a {what} can't be 0" } }
  length
}

// WIDTH x HEIGHT
pub fn Reader.dimensions(edit self) -> Dimensions {
  width = @length_above_zero("width")
  @symbol("x")
  Dimensions { width, height: @length_above_zero("height") }
}

pub fn Reader.has_more(edit self) -> Bool { @eat_symbol(",") }

// Reads one item, and then another after each comma.
pub fn Reader.each_item<E>(edit self, read_item: fn(edit Reader) fails E) {
  loop {
    read_item(edit self)
    if not @has_more() { break }
  }
}
