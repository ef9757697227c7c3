// Reading a plan. README.md describes the language.
import ./mistakes { Mistake, expected, too_many_leaves }
import ./paging { Page, Paging }
import ./paper { Edge, Fold, Share, Step, Way }
import ./press { Dimensions, Length, Sizes, Stock, Turn }
import ./requests { ColorRequest, Lists, Request }
import ./tokens { Mention, Reader }

// Here and below, `at` is a byte offset in the plan's text.
pub data FoldSequence { name: Text, steps: List<Step>, step_offsets: List<Size> }
pub data Section { name: Text, fold: Size, at: Size }

pub type Assembly =
  | section(Size)
  | nest(List<Part>)   // from the outside in
  | stack(List<Part>)  // from the front to the back

pub data Part { assembly: Assembly, at: Size }

// Returns how many times the part names a section.
pub spec fn Part.uses(self, section: Int) -> Int {
  claim result >= 0

  match @assembly {
    :section(number) => Int(number == section)
    :nest(parts) | :stack(parts) => parts.sum(part => part.uses(section))
  }
}

pub type Plan {
  pub readonly paging: Paging,
  pub readonly pages_at: Size,
  pub readonly folds: List<FoldSequence>,
  pub readonly sections: List<Section>,
  pub readonly booklet: Part,
  pub readonly trimmed: List<Edge>,
  pub readonly color: List<ColorRequest>,
  pub readonly sizes: Sizes?,
}
  // The booklet has every section exactly once, and nothing else.
  claim every number: Size { @booklet.uses(number) == Int(number < @sections.size) }
  claim every section in @sections { section.fold < @folds.size }
  claim if @sizes is some(sizes) { sizes.stocks.size == @sections.size }

// Returns how each section's sheet is turned to print its back.
pub fn Plan.turns(self) -> List<Turn> {
  sizes = @sizes else return List.filled(@sections.size, Turn.like_a_page)
  sizes.stocks.map(stock => stock.turn)
}

table Statement | is_repeatable: Bool | needs_size: Bool {
  pages         | false               | false
  fold          | true                | false
  section       | true                | false
  bind          | false               | false
  trim          | true                | false
  blanks        | false               | false
  recto         | true                | false
  verso         | true                | false
  color         | true                | false
  size          | false               | false
  allowance     | false               | true
  bleed         | false               | true
  paper         | true                | true
}

// What the statements so far have said about real paper.
data Sizing {
  page: Dimensions? = none,
  allowance: Length = 0,
  bleed: Length? = none,
  stocks: Map<Text, Stock> = Map(),
  section_stocks: Map<Size, Stock> = Map(),
}

// The text that's left, and what the statements so far have said.
type Parser {
  input: Reader,
  given: Map<Statement, Size> = Map(),  // where each kind of statement first came, in that order
  pages: Mention? = none,
  blanks_before: Mention? = none,
  lists: Lists = Lists(),
  folds: List<FoldSequence> = [],
  fold_numbers: Map<Text, Size> = Map(),
  sections: List<Section> = [],
  section_numbers: Map<Text, Size> = Map(),
  bound: Set<Size> = Set(),
  booklet: Part? = none,
  trimmed: List<Edge> = [],
  sizing: Sizing = Sizing {},
}
  claim @booklet is none or @given.has(:bind)
  claim every _, number in @fold_numbers { number < @folds.size }
  claim every section in @sections { section.fold < @folds.size }
  claim every _, number in @section_numbers { number < @sections.size }
  claim every number in @bound { number < @sections.size }

// Is true if `bound` has just the sections that the booklet names, and it names none twice.
spec fn Parser.has_tally(self) -> Bool {
  every number: Size {
    Int(@bound.has(number)) == if @booklet is some(part) { part.uses(number) } else { 0 }
  }
}

fn read_share(edit input: Reader) -> Share {
  if not input.is_at_digit() { return Share { parts: 1, of: 2 } }

  at = input.next_offset()
  parts = input.numeral().value("a fraction")
  input.symbol("/")
  of = input.numeral().value("the rest of the fraction")
  if not (0 < parts < of) { fail expected(at, "a fraction between 0 and 1, such as 1/3") }

  common = parts.gcd(of)
  if of / common > paper.max_leaves { fail too_many_leaves(at) }
  Share { parts: parts / common, of: of / common }
}

table turn_named(word: Str) -> Step? {
  "clockwise"        => :turn_clockwise
  "counterclockwise" => :turn_counterclockwise
  else               => none
}

fn read_step(edit input: Reader) -> Step {
  what = "a step: top, right, bottom, left, turn or flip"
  (word, at) = input.word(what)
  if word == "flip" { return :flip }
  if word == "turn" {
    return input.keyword("clockwise or counterclockwise", turn_named)
  }

  edge = Edge.from_name(word) else fail expected(at, "{what}, but found \"{word}\"")
  share = read_share(edit input)
  way = input.keyword("over or under", name => Way.from_name(name))
  :fold(Fold { edge, share, way })
}

// fold NAME = STEP, ...
fn Parser.fold_statement(edit self) {
  (name, at) = @input.word("a name for the fold")
  if @fold_numbers.has(name) {
    fail Mistake { at, message: "there's already a fold \"{name}\"" }
  }

  @input.symbol("=")

  var fold = FoldSequence { name, steps: [], step_offsets: [] }
  if not @input.eat_letters("flat") {
    @input.each_item((edit input) => {
      fold.step_offsets.push(input.next_offset())
      fold.steps.push(read_step(edit input))
    })
  }

  @fold_numbers[name] = @folds.size
  @folds.push(fold)
}

type PaperOption = gripper | thickness | tumble

// paper NAME = WIDTH x HEIGHT, OPTION, ...
fn Parser.paper_statement(edit self) {
  (name, at) = @input.word("a name for the paper")
  if @sizing.stocks.has(name) {
    fail Mistake { at, message: "there's already a paper \"{name}\"" }
  }

  @input.symbol("=")

  var stock = Stock { name, size: @input.dimensions() }, given = List<PaperOption>()
  while @input.has_more() {
    option_at = @input.next_offset()
    option = @input.keyword("gripper, thickness or tumble", word => PaperOption.from_name(word))
    if given.has(option) {
      fail Mistake { at: option_at, message: "a paper can have only one \"{option.name}\"" }
    }

    given.push(option)
    match option {
      :gripper => stock.gripper = @input.length()
      :thickness => stock.thickness = @input.length()
      :tumble => stock.turn = :tumble
    }
  }

  @sizing.stocks[name] = stock
}

fn Parser.stock(edit self) -> Stock {
  (name, at) = @input.word("the name of a paper")
  @sizing.stocks.get(name) else fail Mistake { at, message: "no paper \"{name}\" has been defined" }
}

// section NAME, ... = FOLD, which may be followed by: on PAPER
fn Parser.section_statement(edit self) {
  var names = List<(Text, Size)>()
  @input.each_item((edit input) => names.push(input.word("a name for the section")))
  @input.symbol("=")
  (fold_name, fold_at) = @input.word("the name of a fold")
  fold = @fold_numbers.get(fold_name)
    else fail Mistake { at: fold_at, message: "no fold \"{fold_name}\" has been defined" }
  stock: Stock? = if @input.eat_word("on") { @stock() } else { none }

  for (name, at) in names {
    if @section_numbers.has(name) {
      fail Mistake { at, message: "there's already a section \"{name}\"" }
    }

    if stock is some(named) { @sizing.section_stocks[@sections.size] = named }
    @section_numbers[name] = @sections.size
    @sections.push(Section { name, fold, at })
  }
}

fn Parser.section_named(self, name: Str, at: Size) -> Size {
  @section_numbers.get(name)
    else fail Mistake { at, message: "no section \"{name}\" has been defined" }
}

// SECTION, nest(PART, ...) or stack(PART, ...)
fn Parser.part(edit self) -> Part {
  max_depth 1001  // That is 1,000 brackets, and the section inside them.
  claim if succeeds {
    every number: Size {
      Int(@bound.has(number)) == Int((old @bound).has(number)) + result.uses(number)
    }
  }

  (word, at) = @input.word("a section, nest(...) or stack(...)")
  if not @input.eat_symbol("(") {
    section = @section_named(word, at)
    if @bound.has(section) {
      fail Mistake { at, message: "section \"{word}\" is bound twice" }
    }

    @bound.add(section)
    return Part { assembly: :section(section), at }
  }

  if word != "nest" and word != "stack" { fail expected(at, "nest or stack, but found \"{word}\"") }
  var parts: List<Part> = [@part()]
  while @input.has_more() { parts.push(@part()) }

  @input.symbol(")")
  Part { assembly: if word == "nest" { :nest(parts) } else { :stack(parts) }, at }
}

// trim EDGE, ...
fn Parser.trim_statement(edit self) {
  @input.each_item((edit input) => {
    @trimmed.push_unique(input.keyword("top, right, bottom or left", name => Edge.from_name(name)))
  })
}

// blanks before PAGE
fn Parser.blanks_statement(edit self) {
  _ = @input.keyword("\"before\"", word => if word == "before" { true } else { none })
  @blanks_before = @input.numeral().page()
}

// recto REQUEST, ... and likewise verso and color
fn Parser.list_statement(edit self, read_request: fn(edit Reader) -> Request fails Mistake) {
  @input.each_item((edit input) => @lists.add(read_request(edit input)))
}

const any_statement: Text =
  "a statement ({Statement.all.map(statement => statement.name).join(", ")})"

fn Parser.statement(edit self) {
  proved require @has_tally()
  claim if succeeds { @has_tally() }

  at = @input.next_offset()
  statement = @input.keyword(any_statement, name => Statement.from_name(name))
  if not @given.has(statement) {
    @given[statement] = at
  } else if not statement.is_repeatable {
    fail Mistake { at, message: "a plan can have only one \"{statement.name}\"" }
  }

  match statement {
    :pages => @pages = @input.numeral().page()
    :fold => @fold_statement()
    :section => @section_statement()
    :bind => @booklet = @part() catch TooDeep {} {
      fail Mistake { at, message: "there are too many brackets inside one another" }
    }
    :trim => @trim_statement()
    :blanks => @blanks_statement()
    :recto => @list_statement((edit input) => requests.read_hand(edit input, :recto))
    :verso => @list_statement((edit input) => requests.read_hand(edit input, :verso))
    :color => @list_statement(requests.read_color)
    :size => @sizing.page = @input.dimensions()
    :allowance => @sizing.allowance = @input.length()
    :bleed => @sizing.bleed = @input.length()
    :paper => @paper_statement()
  }
}

// Reads statements until the text ends, or one can't be read. Returns what's wrong with that one.
fn Parser.read_statements(edit self) -> Mistake? {
  proved require @has_tally()
  claim if result is none { @has_tally() }

  while not @input.is_at_end() {
    @statement() catch mistake { return mistake }
  }

  none
}

// Of the pages that are past the last, the first in the text is named.
fn Parser.check_pages_exist(self, last: Page) {
  var beyond = @lists.mentions.filter(mention => mention.page > last)
  if @blanks_before is some(mention) and mention.page > last { beyond.push(mention) }
  if beyond.min_by(mention => mention.at) is some(Mention { page, at }) {
    fail Mistake { at, message: "there's no page {page}, since the last is {last}" }
  }
}

fn Parser.check_all_bound(self) {
  claim if succeeds {
    every number: Size { @bound.has(number) == (number < @sections.size) }
  }

  for number, section in @sections {
    if not @bound.has(number) {
      fail Mistake { at: section.at, message: "section \"{section.name}\" is left out of \"bind\"" }
    }
  }
}

fn Parser.color(self) -> List<ColorRequest> {
  @lists.color_pages + @lists.color_sides.map(
    ((name, at, side)) => ColorRequest.side(@section_named(name, at), side)
  )
}

fn Parser.sizes(self) -> Sizes? {
  claim if succeeds and result is some(sizes) { sizes.stocks.size == @sections.size }

  page = @sizing.page else {
    for statement, at in @given {
      if statement.needs_size {
        message = "\"{statement.name}\" needs a statement such as \"size 135 x 205\""
        fail Mistake { at, message }
      }
    }

    return none
  }

  var stocks = List<Stock>()
  for number, section in @sections {
    stock = @sizing.section_stocks.get(number) else fail Mistake {
      at: section.at,
      message: "section \"{section.name}\" needs a paper, since the plan has a size; add \"on\" and a paper's name after its fold",
    }

    stocks.push(stock)
  }

  Sizes { page, allowance: @sizing.allowance, bleed: @sizing.bleed, stocks: Frozen.of(stocks) }
}

fn missing(example: Str) -> Mistake {
  Mistake { at: none, message: "the plan needs a statement such as \"{example}\"" }
}

pub fn parse(text: Str) -> Plan {
  var parser = Parser { input: Reader(text) }
  unreadable = parser.read_statements()

  // Whatever may depend on a later statement is judged here, and the first of these to fail is the
  // one that's reported. The lists go first, since they all come before any unreadable statement.
  parser.lists.judge_waiting(parser.pages?.page)
  if unreadable is some(mistake) { fail mistake }
  pages = parser.pages else fail missing("pages 16")
  booklet = parser.booklet else fail missing("bind nest(cover, body)")
  parser.check_pages_exist(pages.page)
  parser.check_all_bound()
  color = parser.color()
  sizes = parser.sizes()

  Plan {
    paging: Paging {
      pages: pages.page,
      blanks_before: parser.blanks_before?.page,
      hands: parser.lists.hands,
    },
    pages_at: pages.at,
    folds: parser.folds,
    sections: parser.sections,
    booklet,
    trimmed: parser.trimmed,
    color,
    sizes,
  }
}
