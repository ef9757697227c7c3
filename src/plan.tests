import ./helpers { verdict }
import ./paging { Hand }

const start = "pages 4 fold f = left over section a = f "

fn complaint(text: Str) -> Text {
  verdict(text, whole => { _ = parse(whole) })
}

test "a whole plan" {
  plan = parse("""
    recto 3  verso 6, 8   # before the pages are known
    pages 10
    blanks before 9
    fold folha = flat
    fold carta = top 2/6 under, turn clockwise,
                 flip, right over
    section capa = folha
    section seção-1, b = carta
    bind nest(capa, stack(b, seção-1))
    trim top, right
    trim top
    """)

  hands = Map<Int, Hand>.of_pairs([(3, :recto), (6, :verso), (8, :verso)])
  expect plan.paging == Paging { pages: 10, blanks_before: 9, hands }
  expect plan.folds[0].steps.is_empty()
  expect plan.folds[1].steps == [
    :fold(Fold { edge: :top, share: Share { parts: 1, of: 3 }, way: :under }),
    :turn_clockwise,
    :flip,
    :fold(Fold { edge: :right, share: Share { parts: 1, of: 2 }, way: :over }),
  ]
  expect plan.sections.map(section => "{section.name} {section.fold}")
    == ["capa 0", "seção-1 1", "b 1"]
  expect plan.booklet.assembly is :nest([_, inner])
    and inner.assembly is :stack([first, second])
    and first.assembly == :section(2)
    and second.assembly == :section(1)
  expect plan.trimmed == [:top, :right]
}

test "mistakes in a fold" {
  expect complaint("fold f left") == "left -> expected \"=\""
  expect complaint("fold f = left") == "<end> -> expected over or under"
  expect complaint("fold f = left up") == "up -> expected over or under, but found \"up\""
  expect complaint("fold f = turn 90") == "90 -> expected clockwise or counterclockwise"
  expect complaint("fold f = turn left")
    == "left -> expected clockwise or counterclockwise, but found \"left\""
  expect complaint("fold f = spin").starts_with("spin -> expected a step")
  expect complaint("fold f = left {each("0/2", "2/2", "1/0")} over").contains("between 0 and 1")
  expect complaint("fold f = left 1/1025 over").contains("more than 1,024 leaves")
  expect complaint(start + "bind a fold g = left 1000/2000 over") == "accepted"
  expect complaint(start + "fold f = flat") == "f -> there's already a fold \"f\""
}

test "each section is defined once and bound once" {
  expect complaint(start + "bind a") == "accepted"
  expect complaint(start + "section b = g") == "g -> no fold \"g\" has been defined"
  expect complaint(start + "section b, b = f") == "b -> there's already a section \"b\""
  expect complaint(start + "bind b") == "b -> no section \"b\" has been defined"
  expect complaint(start + "bind nest(a, a)") == "a) -> section \"a\" is bound twice"
  expect complaint(start + "bind a section b = f") == "b -> section \"b\" is left out of \"bind\""
  expect complaint(start + "bind pile(a)")
    == "pile(a) -> expected nest or stack, but found \"pile\""
  expect complaint(start + "bind nest(a") == "<end> -> expected \")\""
  expect complaint(start + "bind " + "nest(".repeat(5000)).contains("too many brackets")
}

test "brackets go 1,000 deep, and no deeper" {
  opening = each("nest(", "stack(")
  expect complaint(start + "bind " + opening.repeat(1000) + "a" + ")".repeat(1000)) == "accepted"
  expect complaint(start + "bind " + opening.repeat(1001) + "a" + ")".repeat(1001))
    == "bind -> there are too many brackets inside one another"
}

test "mistakes in page numbers" {
  expect complaint("pages 0") == "0 -> pages count from 1"
  expect complaint("pages 99999999999999999999").ends_with("this number is too large")
  expect complaint(start + "bind a {each("recto", "blanks before")} 5")
    == "5 -> there's no page 5, since the last is 4"
  expect complaint("recto 2 verso 2") == "2 -> page 2 can't be both a recto and a verso"
}

test "missing, repeated and unknown statements" {
  expect complaint("") == "the plan needs a statement such as \"pages 16\""
  expect complaint(start) == "the plan needs a statement such as \"bind nest(cover, body)\""
  expect complaint(start + "pages 4") == "pages -> a plan can have only one \"pages\""
  expect complaint(start + "bind a bind a") == "bind -> a plan can have only one \"bind\""
  expect complaint("blanks before 1 blanks before 1").ends_with("only one \"blanks\"")
  expect complaint("blanks after 1") == "after -> expected \"before\", but found \"after\""
  expect complaint("paginas 4").starts_with("paginas -> expected a statement (pages, fold,")
}

test "color is asked for by page, by range or by side" {
  expect parse("color 1, 2-4 color a back " + start + "bind a").color
    == [:pages(1, 1), :pages(2, 4), :side(0, :back)]
  expect complaint(start + "bind a color 3-2") == "3-2 -> this range runs backward"
  expect complaint(start + "bind a color 3-5") == "5 -> there's no page 5, since the last is 4"
  expect complaint(start + "bind a color b front") == "b -> no section \"b\" has been defined"
  expect complaint(start + "color a") == "<end> -> expected front or back"
}

test "sizes and papers, with options in any order or left out" {
  plan = parse("""
    pages 4  fold f = left over
    paper jornal = 660x480.5, tumble, thickness 0.07, gripper 12
    paper couchê = 330 x240
    paper unused = 1x 1, gripper 5
    section a, b = f on jornal
    section c = f  # the cover
                on couchê
    bind nest(c, a, b)
    allowance 2.5  size 135 x 205
    """)

  jornal = Stock {
    name: "jornal",
    size: Dimensions { width: 660, height: 480.5 },
    gripper: 12,
    thickness: 0.07,
    turn: :tumble,
  }

  couche = Stock { name: "couchê", size: Dimensions { width: 330, height: 240 } }
  page = Dimensions { width: 135, height: 205 }
  stocks: List<Stock> = [jornal, jornal, couche]
  expect plan.sizes == Sizes { page, allowance: 2.5, stocks: Frozen.of(stocks) }
  expect parse(start + "bind a").sizes is none
}

const on_paper = "pages 4 size 1 x 2 paper p = 3 x 4 fold f = left over section a = f on p bind a "

test "a length is exact, from 0 to 10,000, with up to three decimals" {
  (written, length) = each<(Str, Length)>(
    ("", 0),
    ("allowance 0", 0),
    ("allowance 0.001", 0.001),
    ("allowance 007.50", 7.5),
    ("allowance 10000.000", 10_000),
  )
  expect parse(on_paper + written).sizes?.allowance == length
}

test "mistakes in a length" {
  before = each("allowance", "bleed", "size 1 x", "paper p =", "paper p = 1 x 1, gripper")
  expect complaint("{before} {each("10000.001", "10001", "9".repeat(30))}")
    .ends_with(" -> a length can be at most 10,000 mm")
  expect complaint("{before} {each("1.0001", "1.2500", "1.", "1. 5")}")
    .ends_with(" -> expected one to three digits after the decimal point")
  expect complaint("{before} {each("", "-1", ".5", "x")}")
    .ends_with(" -> expected a length in millimeters")
}

test "any length with a comma and a digit straight after it is told to take a point" {
  before = each(
    "allowance",
    "bleed",
    "size",
    "size 1 x",
    "paper p =",
    "paper p = 1 x",
    "paper p = 1 x 1, gripper",
    "paper p = 1 x 1, thickness",
  )
  written = each("0", "2", "135", "1.000", "10001") + "," + each("0", "5", "07", "000", "12345")
  expect complaint("{before} {written}")
    == "{written} -> a length takes a decimal point, and never a comma"
}

test "a comma after a length still leads on to a paper's next option" {
  comma = each(",", ", ", " ,", ",\n")
  expect complaint(
    on_paper + "paper q = 660 x 480{comma}gripper 12{comma}thickness 0.07{comma}tumble"
  ) == "accepted"
  expect complaint("paper q = 1 x 1{each(", ", " ,")}5")
    == "5 -> expected gripper, thickness or tumble"
}

test "mistakes in a width and height" {
  before = each("size", "paper p =")
  expect complaint("{before} 0 x 1") == "0 -> a width can't be 0"
  expect complaint("{before} 1 x 0.000") == "0.000 -> a height can't be 0"
  expect complaint("{before} 1 2") == "2 -> expected \"x\""
}

test "a size goes with a paper for every section" {
  expect complaint(on_paper) == "accepted"
  expect complaint(start + "bind a size 1 x 1").starts_with("a -> section \"a\" needs a paper")
  expect complaint(
    "pages 4 size 1x1 paper p = 1x1 fold f = flat section a = f on p section b = f "
      + "bind stack(a, b)"
  ).starts_with("b -> section \"b\" needs a paper")
  expect complaint(start + "bind a allowance 0 paper p = 1 x 1")
    == "allowance -> \"allowance\" needs a statement such as \"size 135 x 205\""
  expect complaint(start + "bind a paper p = 1 x 1")
    == "paper -> \"paper\" needs a statement such as \"size 135 x 205\""
  expect complaint(start + "on q paper q = 1 x 1") == "q -> no paper \"q\" has been defined"
  expect complaint(start + "on") == "<end> -> expected the name of a paper"
}

test "a size, an allowance, a paper or an option is given only once" {
  expect complaint(on_paper + "size 1 x 2") == "size -> a plan can have only one \"size\""
  expect complaint("allowance 0 allowance 0")
    == "allowance -> a plan can have only one \"allowance\""
  expect complaint(on_paper + "paper p = 3 x 4") == "p -> there's already a paper \"p\""
  option = each("gripper 0", "thickness 0", "tumble")
  name = option.cut(' ').0
  expect complaint("paper p = 1 x 1, {option}, {option}")
    == "{name} -> a paper can have only one \"{name}\""
  expect complaint("paper p = 1 x 1, turn")
    == "turn -> expected gripper, thickness or tumble, but found \"turn\""
}

test "a keyword can be a name, and \"on\" is a whole word" {
  expect complaint("pages 2 fold on = flat section size, paper = on bind stack(size, paper)")
    == "accepted"
  expect complaint("pages 2 size 1x1 paper on = 1x1 fold on = flat section on = on on on bind on")
    == "accepted"
  name = each("p", "ça")
  expect complaint("paper {name} = 1 x 1 " + start + "on{name}")
    .starts_with("on{name} -> expected a statement")
}

test "a bleed may come anywhere, and 0 isn't the same as none" {
  expect parse("bleed 1.250 " + on_paper).sizes is some(first) and first.bleed == 1.25
  expect parse(on_paper + "bleed 0").sizes is some(last) and last.bleed == 0
  expect parse(on_paper).sizes is some(without) and without.bleed is none
  expect complaint("pages 2 fold bleed = flat section bleed = bleed bind bleed") == "accepted"
}

test "a bleed needs a size, and is given only once" {
  bleed = each("bleed 0 ", "bleed 2 ")
  expect complaint(bleed + start + "bind a")
    == "bleed -> \"bleed\" needs a statement such as \"size 135 x 205\""
  expect complaint(bleed + on_paper + bleed) == "bleed -> a plan can have only one \"bleed\""
}

const two_ways = "this could be one page number or two; drop the comma, or put a space after it"

// Returns a plan with these lists, and its page count either before or after them.
fn around(lists: Str, pages: Int, is_count_first: Bool) -> Text {
  rest = "fold f = left over section a = f bind a"
  if is_count_first { "pages {pages} {rest} {lists}" } else { "{lists} {rest} pages {pages}" }
}

type BookPage = Int where 1 <= it <= 2500

test "a page that's written as the summary would write it is never taken for two" (
  chosen: [BookPage; 4],
  is_count_first: Bool,
) {
  [a, b, c, d] = chosen.sorted().map(page => page.with_commas()) else panic("four were chosen")
  lists = each<Text>(
    "color {a}, {b}-{c}, a back, {d}",
    "color {a}-{d}",
    "recto {a}, {b} color {d}",
    "verso {d}, {c} recto {a}",
  )
  has_comma_in_a_number = lists.replace(", ", " ").contains(",")
  expect complaint(around(lists, 2500, is_count_first)).ends_with(two_ways) == has_comma_in_a_number
}

test "only a comma between a digit and just three digits is refused, and only from 1,000 pages" {
  statement = each("color", "recto", "verso")
  (before, comma) = (each("1", "12"), each(",", ", ", " ,", ",\n", ",#\n"))
  after = each("2", "24", "024", "100", "0100")
  (pages, is_count_first) = (each(999, 1000), each(true, false))
  text = around("{statement} {before}{comma}{after}", pages, is_count_first)
  if pages == 1000 and comma == "," and after.size == 3 {
    expect complaint(text) == ",{after} -> {two_ways}"
    return
  }

  plan = parse(text)
  listed: List<Int> = [before, after].map(page => page.to_int() else panic("not a number"))
  if statement == "color" {
    expect plan.color == listed.map(page => ColorRequest.pages(page, page))
  } else {
    expect plan.paging.hands.keys() == listed
  }
}

test "such a comma is reported in place of the mistake that it causes, but only in a long plan" {
  (lists, mistake) = each<(Str, Str)>(
    ("color 1,000", "000 -> pages count from 1"),
    ("color 1,000-1,024", "000-1,024 -> pages count from 1"),
    ("color 990-1,010", "990-1,010 -> this range runs backward"),
    ("verso 1 recto 1,025", "1,025 -> page 1 can't be both a recto and a verso"),
    ("recto 1,025 verso 25", "25 -> page 25 can't be both a recto and a verso"),
  )
  is_count_first = each(true, false)
  expect complaint(around(lists, 1120, is_count_first)).ends_with(two_ways)
  expect complaint(around(lists + each("", " color 3-2", " bind", " ?"), 999, is_count_first))
    == mistake
}

test "such a comma doesn't hide a mistake before it, and needs a digit before it" {
  is_count_first = each(true, false)
  expect complaint(around("color 3-2, 1,024", 1120, is_count_first))
    == "3-2, -> this range runs backward"
  expect complaint(around("color a back,100", 1120, is_count_first)) == "accepted"
}

test "a mistake in a list is reported before any that comes after it" {
  (lists, mistake) = each<(Str, Str)>(
    ("color 0,100", "0,100 -> pages count from 1"),
    ("color 3-2, a", "3-2, -> this range runs backward"),
    ("color 3-, 4", ", -> expected a page number"),
    ("recto 2 verso 2 color 0", "2 -> page 2 can't be both a recto and a verso"),
    ("verso 99999999999999999999, 0", "99999999999999999999, -> this number is too large"),
  )
  after = each("", " ?", " blanks before 0", " color 1,024", " recto 5000")
  expect complaint(around(lists + after, each(4, 1120), each(true, false))) == mistake
}

test "a thousands comma is judged only if the plan can be read as far as its page count" {
  expect complaint("color 1,000 ? pages 1120") == "000 -> pages count from 1"
  expect complaint("color 1,024 ? pages 1120").starts_with("? -> expected a statement")
  expect complaint("color 1,024 pages 1120 ?") == ",024 -> {two_ways}"
  expect complaint("color 1,024, 5- recto pages 1120") == ",024, -> {two_ways}"
}

test "of the pages that don't exist, the first in the text is named" {
  (first, second) = each<(Str, Str)>(
    ("blanks before 7", "color 5"),
    ("color 7-9", "blanks before 5"),
    ("color 1, 7", "recto 5"),
    ("verso 7", "color 9"),
  )
  expect complaint("{start} bind a {first} {second}")
    .ends_with("there's no page 7, since the last is 4")
}

test "what's judged after the whole plan is read goes by its kind, and not by its place" {
  // Each mistake is mended in turn, to show the next.
  var text = "bleed 1 allowance 1 color b back fold f = flat section a, c = f recto 5 "
  expect complaint(text) == "the plan needs a statement such as \"pages 16\""
  text.add("pages 4 ")
  expect complaint(text) == "the plan needs a statement such as \"bind nest(cover, body)\""
  text.add("bind a ")
  expect complaint(text) == "5 -> there's no page 5, since the last is 4"
  text = text.replace("recto 5", "")
  expect complaint(text) == "c -> section \"c\" is left out of \"bind\""
  text = text.replace("a, c", "a")
  expect complaint(text) == "b -> no section \"b\" has been defined"
  text = text.replace("b back", "a back")
  expect complaint(text).starts_with("bleed -> \"bleed\" needs a statement")
  expect complaint(text + "size 1 x 1").starts_with("a -> section \"a\" needs a paper")
}
