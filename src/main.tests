// The whole command, from its arguments to what it prints.
import server/scenarios { CommandResult, run_command, write_file }

// Runs the command on a machine that has no files.
fn run(arguments: Str, input: Str = "") -> CommandResult {
  var outcome = CommandResult {}
  scenarios.run(main, autostart: false, () => { outcome = run_command(arguments, input: input) })
  outcome
}

// Runs the command on a machine that has just this file, which is its last argument.
fn run_on_file(options: Str, name: Str, contents: [u8]) -> CommandResult {
  var outcome = CommandResult {}
  scenarios.run(main, autostart: false, () => {
    write_file(name, contents)
    outcome = run_command("{options} {name}")
  })

  outcome
}

fn rejected(stderr: Str) -> CommandResult { CommandResult { exit_code: 1, stderr } }

// Returns "s1, s2, s3" and so on.
fn numbered(sections: Int) -> Text { List.filled_by(sections, at => "s{at + 1}").join(", ") }

const quarto = """
  pages 7
  blanks before 7
  fold quarto = top over, left over
  section miolo = quarto
  bind miolo

  """

// A folio cover on its own.
const cover = """
  pages 4
  fold folio = left over
  size 135 x 205
  allowance 3
  paper couche = 330 x 240, gripper 10
  section capa = folio on couche
  bind capa
  trim top, right, bottom

  """

const on_two_papers = """
  pages 19
  blanks before 19
  fold folio = left over
  fold octavo = right over, top over, left over
  size 135 x 205
  allowance 3
  paper couche = 330 x 240, gripper 10, thickness 0.12
  paper jornal = 660 x 480, gripper 12, thickness 0.07, tumble
  section capa = folio on couche
  section miolo = octavo on jornal
  bind nest(capa, miolo)
  trim top, right, bottom
  color 1, 10-11
  """

// The cover, with its last page left blank.
const with_bleed = cover.replace("pages 4", "pages 3") + "bleed 2\n"

// ---- The command line, and reading the plan ----

test "a wrong command line" with scenarios {
  expect run("falta.folds")
    == CommandResult { exit_code: 2, stderr: "folds: \"falta.folds\": no such file or folder\n" }
  expect run("").exit_code == 2
  expect run("--help").stdout.contains("usage")
}

test "a rejected plan prints no sheets" with scenarios {
  stderr = "shut:4:9: an untrimmed fold at the top of section \"miolo\" joins page 2 to page 3; add \"trim top\"\n"
  expect run_on_file(each("", "--csv"), "shut", quarto + "trim right, bottom") == rejected(stderr)
  expect run("-", "") == rejected("-: the plan needs a statement such as \"pages 16\"\n")
}

test "files from other editors" with scenarios {
  windows =
    "\u{feff}pages 4\r\nfold f = left over\r\nsection sec\u{327}a\u{303}o = f\r\nbind seção\r\n"
  expect run("-", windows).stdout.contains("Section seção: f")

  latin_1: List<u8> = ['#', 0xe7]
  expect run_on_file("", "old", latin_1) == rejected("old: the plan has to be saved as UTF-8\n")
}

test "a comment ends at a lone carriage return" with scenarios {
  input = "pages 4\rfold f = left over\rsection a = f\rbind a\r# the cover\rcolor 1\r"
  expect run("-", input).stdout.contains("  a back: needed for 1;")
}

// Every way to end a line that Unicode has.
table Ending          | text: Str {
  lf                  | "\n"
  cr_lf               | "\r\n"
  cr                  | "\r"
  vertical_tab        | "\u{b}"
  form_feed           | "\u{c}"
  next_line           | "\u{85}"
  line_separator      | "\u{2028}"
  paragraph_separator | "\u{2029}"
}

test "comments and line endings change neither the sheets nor the place of a mistake" (
  layout: [(Bool, Ending); 8],
) with scenarios {
  lines = quarto.lines() + ["trim top", "verso 1", each("color 1", "color 8")]
  var written = ""
  for at, (has_comment, ending) in layout {
    written.add("{lines[at]}{if has_comment { " # not color 3" } else { "" }}{ending.text}")
  }

  expect run("-", written) == run("-", lines.join("\n"))
}

test "in a long plan, 1,024 isn't taken for pages 1 and 24" with scenarios {
  input = """
    {each("color", "recto", "verso")} 1,024
    fold octavo = right over, top over, left over
    section {numbered(70)} = octavo
    bind stack({numbered(70)})
    trim top, right, bottom, left
    pages 1120
    """
  stderr = "-:1:8: this could be one page number or two; drop the comma, or put a space after it\n"
  expect run("-", input) == rejected(stderr)
}

test "in a long plan, 990-1,010 isn't taken for a backward range" with scenarios {
  input = """
    color 990-1,010
    fold folio = left over
    section capa = folio
    bind capa
    pages 1120
    """
  stderr = "-:1:12: this could be one page number or two; drop the comma, or put a space after it\n"
  expect run("-", input) == rejected(stderr)
}

test "a length with a decimal comma is told to take a point" with scenarios {
  input = cover.replace("gripper 10", "thickness 0,07")
  stderr = "-:5:37: a length takes a decimal point, and never a comma\n"
  expect run("-", input) == rejected(stderr)
}

test "other commas need no space after them" with scenarios {
  input = cover.replace("allowance 3\n", "").replace(", gripper", ",gripper") + "color 1,4"
  stdout = """
    page,section,side,column,row,rotation,color,x,y,width,height
    1,capa,back,2,1,0,yes,165,25,135,205
    2,capa,front,1,1,0,no,30,25,135,205
    3,capa,front,2,1,0,no,165,25,135,205
    4,capa,back,1,1,0,yes,30,25,135,205

    """
  expect run("--csv -", input) == CommandResult { stdout }
}

const without_size: Str = embed "../examples/almanaque.folds"
const with_size: Str = embed "../examples/passatempo.folds"

test "a plan with any one typo is compiled or rejected, and never panics" {
  example = each<Text>(without_size, with_size, with_size + "bleed 2.5\n")
  for at in 0..example.size {
    for typo in [
      "", " ", "0", "9", "999999999999999999", ",", "-", "/", "(", ")", "#", "é", ".", "x",
    ] {
      text = example[..at] + typo + example[at + 1..]
      for as_csv in [false, true] {
        _ = compile(text, as_csv) catch mistake {
          expect (mistake.at else 0) <= text.size
          ""
        }
      }
    }
  }
}

// ---- Sheets, blanks and color ----

const readme: Str = embed "../README.md"
const readme_plan: Str = embed "../examples/revista.folds"

test "README.md's example runs as it's shown" with scenarios {
  [_, shown_plan, _, _, _, stdout, _] = readme.split_text("```\n").list()
    else panic("README.md should have three blocks: a plan, its command and its output")
  expect shown_plan == readme_plan
  expect run("-", readme_plan) == CommandResult { stdout }
}

test "a plan's sheets are printed" with scenarios {
  stdout = """
    7 pages in a booklet of 8, on 1 sheet
    Blanks: 1 after page 6
    Trim: top
    Spine: can be stapled through the center fold
    Color: none

    An arrow points to the top of its page. Each back is drawn as you see it
    after turning the sheet over like a page. Start folding with the front up.

    Section miolo: quarto, 2 across and 2 down
      1. fold the top half over
      2. fold the left half over

      miolo front: 2-3, 6
      ┌───────┬───────┐
      │  3 ↓  │  6 ↓  │
      ├───────┼───────┤
      │  2 ↑  │ blank │
      └───────┴───────┘

      miolo back: 1, 4-5, 7
      ┌───────┬───────┐
      │  5 ↓  │  4 ↓  │
      ├───────┼───────┤
      │  7 ↑  │  1 ↑  │
      └───────┴───────┘

    """
  expect run_on_file("", "good", quarto + "trim top") == CommandResult { stdout }
  expect run("-", quarto + "trim top") == CommandResult { stdout }
}

test "the sheets of a plan whose blanks are in two places" with scenarios {
  input = """
    pages 5
    blanks before 4
    recto 2
    verso 5
    fold quarto = top over, left over
    section miolo = quarto
    bind miolo
    trim top
    color 2-2
    """
  stdout = """
    5 pages in a booklet of 8, on 1 sheet
    Blanks: 1 after page 1, 2 after page 3
    Trim: top
    Spine: can be stapled through the center fold
    Color: 1 of 2 sides
      miolo front: needed for 2; available to 4

    An arrow points to the top of its page. Each back is drawn as you see it
    after turning the sheet over like a page. Start folding with the front up.

    Section miolo: quarto, 2 across and 2 down
      1. fold the top half over
      2. fold the left half over

      miolo front, in color: 2, 4
      ┌───────┬───────┐
      │  2 ↓  │ blank │
      ├───────┼───────┤
      │ blank │  4 ↑  │
      └───────┴───────┘

      miolo back: 1, 3, 5
      ┌───────┬───────┐
      │ blank │  3 ↓  │
      ├───────┼───────┤
      │  5 ↑  │  1 ↑  │
      └───────┴───────┘

    """
  expect run("-", input) == CommandResult { stdout }
}

test "--csv lists every position in reading order" with scenarios {
  stdout = """
    page,section,side,column,row,rotation,color
    1,miolo,back,2,2,0,no
    2,miolo,front,1,2,0,yes
    3,miolo,front,1,1,180,yes
    4,miolo,back,2,1,180,no
    5,miolo,back,1,1,180,no
    6,miolo,front,2,1,180,yes
    blank,miolo,front,2,2,0,yes
    7,miolo,back,1,2,0,no

    """
  sideways = "pages 2 fold f = turn clockwise section a = f bind a trim left"
  expect run("--csv -", quarto + "trim top color 3") == CommandResult { stdout }
  expect run("--csv -", sideways).stdout.ends_with("\n1,a,front,1,1,270,no\n2,a,back,1,1,90,no\n")
}

test "a zigzag in a cover, with color by page and by side" with scenarios {
  input = """
    pages 15
    blanks before 15
    fold sanfona = top 1/3 over, bottom under, flip, left over
    fold folio = left over
    section capa = folio
    section miolo = sanfona
    bind nest(capa, miolo)
    trim top, bottom
    color capa back
    color 7-8
    """
  stdout = """
    page,section,side,column,row,rotation,color
    1,capa,back,2,1,0,yes
    2,capa,front,1,1,0,no
    3,miolo,back,1,1,180,yes
    4,miolo,front,2,1,180,yes
    5,miolo,front,2,2,0,yes
    6,miolo,back,1,2,0,yes
    7,miolo,back,1,3,180,yes
    8,miolo,front,2,3,180,yes
    9,miolo,front,1,3,180,yes
    10,miolo,back,2,3,180,yes
    11,miolo,back,2,2,0,yes
    12,miolo,front,1,2,0,yes
    13,miolo,front,1,1,180,yes
    14,miolo,back,2,1,180,yes
    blank,capa,front,2,1,0,no
    15,capa,back,1,1,0,yes

    """
  expect run_on_file("--csv", "plano.folds", input) == CommandResult { stdout }
}

test "a refusal counts the blanks that are needed, even with \"blanks before\"" with scenarios {
  (rectos, blanks) = each<(Str, Str)>(("10, 13", "2 blanks"), ("10, 12", "1 blank"))
  input = """
    pages 16
    recto {rectos}
    blanks before 12
    fold octavo = right over, top over, left over
    section a = octavo
    bind a
    trim top, right
    """
  stderr = "-:1:7: the sections hold 16 pages, which is too few for 16 pages and the {blanks} that recto and verso call for\n"
  expect run("-", input) == rejected(stderr)
}

// ---- Gathering and trimming ----

test "nothing can be nested in a stack" with scenarios {
  input = """
    pages 12
    fold folio = left over
    section a = folio
    section b = folio
    section c = folio
    bind nest(stack(a, b), c)
    """
  stderr =
    "-:6:11: nothing can be nested in this, since it doesn't open at one center fold on the left\n"
  expect run("-", input) == rejected(stderr)
}

test "a fold that's left at the outer edge is rejected" with scenarios {
  input = """
    pages 16
    fold octavo = right over, top over, left over
    section miolo = octavo
    bind miolo
    trim top, bottom
    """
  stderr = "-:3:9: an untrimmed fold at the right of section \"miolo\" joins page 10 to page 11; add \"trim right\"\n"
  expect run("-", input) == rejected(stderr)
}

test "a leaf that would fall out is rejected" with scenarios {
  input = """
    pages 6
    fold folio = left over
    fold solta = flat
    section capa = folio
    section cupom = solta
    bind nest(capa, cupom)
    trim top
    """
  stderr = "-:5:9: the leaf of section \"cupom\" with page 3 and page 4 would fall out, since it has no fold at the spine, on the left; fold it another way, or add \"trim left\" for a glued spine\n"
  expect run("-", input) == rejected(stderr)
}

// ---- A size ----

test "the sheets of a plan with a size" with scenarios {
  stdout = """
    19 pages in a booklet of 20, on 2 sheets
    Blanks: 1 after page 18
    Trim: top, right, bottom
    Size: 135 x 205 mm
    Creep: up to 0.33 mm
    Spine: can be stapled through the center fold
    Color: 2 of 4 sides
      capa back: needed for 1; available to 19
      miolo back: needed for 10-11; available to 3, 6-7, 14-15, 18

    An arrow points to the top of its page. Each back is drawn as you see it
    after turning the sheet over like a page. Start folding with the front up.
    A tumbled back is drawn as you see it after turning the sheet head to foot.

    Section capa: folio, 2 across and 1 down
      Paper couche: needs 276 x 221 of 330 x 240 mm
      1. fold the left half over

      capa front: 2
      ┌───────┬───────┐
      │  2 ↑  │ blank │
      └───────┴───────┘

      capa back, in color: 1, 19
      ┌───────┬───────┐
      │  19 ↑ │  1 ↑  │
      └───────┴───────┘

    Section miolo: octavo, 4 across and 2 down
      Paper jornal: needs 552 x 446 of 660 x 480 mm
      1. fold the right half over
      2. fold the top half over
      3. fold the left half over

      miolo front: 4-5, 8-9, 12-13, 16-17
      ┌───────┬───────┬───────┬───────┐
      │  9 ↓  │  12 ↓ │  13 ↓ │  8 ↓  │
      ├───────┼───────┼───────┼───────┤
      │  4 ↑  │  17 ↑ │  16 ↑ │  5 ↑  │
      └───────┴───────┴───────┴───────┘

      miolo back, tumbled, in color: 3, 6-7, 10-11, 14-15, 18
      ┌───────┬───────┬───────┬───────┐
      │  3 ↓  │  18 ↓ │  15 ↓ │  6 ↓  │
      ├───────┼───────┼───────┼───────┤
      │  10 ↑ │  11 ↑ │  14 ↑ │  7 ↑  │
      └───────┴───────┴───────┴───────┘

    """
  expect run("-", on_two_papers) == CommandResult { stdout }
}

test "with a size, the CSV has each page's rectangle" with scenarios {
  stdout = """
    page,section,side,column,row,rotation,color,x,y,width,height
    1,capa,back,2,1,0,no,165,22,135,205
    2,capa,front,1,1,0,no,30,22,135,205
    3,capa,front,2,1,0,no,165,22,135,205
    4,capa,back,1,1,0,no,30,22,135,205

    """
  expect run("--csv -", cover) == CommandResult { stdout }
}

test "pages on their sides, a trimmed spine, an exact fit and a fourth decimal" with scenarios {
  input = """
    pages 10
    fold deitado = left over, top over, turn counterclockwise
    fold solta = flat
    size 100 x 150
    allowance 2.5
    paper justo = 305 x 218, gripper 8, thickness 0.1
    paper cartao = 120.001 x 160
    section a = deitado on justo
    section cupom = solta on cartao
    bind stack(a, cupom)
    trim right, bottom, left
    """
  stdout = """
    page,section,side,column,row,rotation,color,x,y,width,height
    1,a,back,1,1,270,no,0,2.5,150,100
    2,a,front,2,1,90,no,155,2.5,150,100
    3,a,front,1,1,270,no,0,2.5,150,100
    4,a,back,2,1,90,no,155,2.5,150,100
    5,a,back,2,2,90,no,155,107.5,150,100
    6,a,front,1,2,270,no,0,107.5,150,100
    7,a,front,2,2,90,no,155,107.5,150,100
    8,a,back,1,2,270,no,0,107.5,150,100
    9,cupom,front,1,1,0,no,10.0005,7.5,100,150
    10,cupom,back,1,1,0,no,10.0005,7.5,100,150

    """
  expect run("--csv -", input) == CommandResult { stdout }
}

test "an edge that isn't trimmed has no allowance" with scenarios {
  input = """
    pages 8
    fold quarto = top over, left over
    size 100 x 150
    allowance 4
    paper p = 210 x 320, thickness 0.2
    section a = quarto on p
    bind a
    trim top
    """
  stdout = """
    page,section,side,column,row,rotation,color,x,y,width,height
    1,a,back,2,2,0,no,105,170,100,150
    2,a,front,1,2,0,no,5,170,100,150
    3,a,front,1,1,180,no,5,12,100,150
    4,a,back,2,1,180,no,105,12,100,150
    5,a,back,1,1,180,no,5,12,100,150
    6,a,front,2,1,180,no,105,12,100,150
    7,a,front,2,2,0,no,105,170,100,150
    8,a,back,1,2,0,no,5,170,100,150

    """
  expect run("--csv -", input) == CommandResult { stdout }
}

test "a cover around a glued block gets its two allowances, and no room for a spine"
    with scenarios {
  input = """
    pages 196  size 135 x 205  allowance 3
    fold folio = left over  fold octavo = right over, top over, left over
    paper couche = 330 x 240  paper jornal = 660 x 480, thickness 0.1
    section capa = folio on couche  section {numbered(12)} = octavo on jornal
    bind nest(capa, stack({numbered(12)}))
    trim top, right, bottom, left
    """
  stdout = run("--csv -", input).stdout
  expect stdout.contains("\n1,capa,back,2,1,0,no,168,32,135,205\n")
  expect stdout.ends_with("\n196,capa,back,1,1,0,no,27,32,135,205\n")
}

test "a section with no paper is named" with scenarios {
  stderr = "-:10:9: section \"miolo\" needs a paper, since the plan has a size; add \"on\" and a paper's name after its fold\n"
  expect run("--csv -", on_two_papers.replace(" on jornal", "")) == rejected(stderr)
}

test "a section that doesn't fit its paper is rejected" with scenarios {
  input = """
    pages 16
    fold octavo = right over, top over, left over
    size 135 x 205
    allowance 3
    paper jornal = 660 x 445, gripper 12, tumble
    section miolo = octavo on jornal
    bind miolo
    trim top, right, bottom
    """
  stderr = "-:6:9: section \"miolo\" needs 552 x 446 mm, but paper \"jornal\" is 660 x 445 mm\n"
  expect run("-", input) == rejected(stderr)
}

// ---- Creep and the knife ----

test "inner leaves lose their creep at the outer edge" with scenarios {
  stdout = """
    page,section,side,column,row,rotation,color,x,y,width,height
    1,capa,back,2,1,0,yes,165,22,135,205
    2,capa,front,1,1,0,no,30,22,135,205
    3,miolo,back,1,1,180,yes,57.12,15,134.88,205
    4,miolo,front,1,2,0,no,57.12,260,134.88,205
    5,miolo,front,4,2,0,no,468,260,134.81,205
    6,miolo,back,4,1,180,yes,468,15,134.81,205
    7,miolo,back,4,2,0,yes,468,226,134.74,205
    8,miolo,front,4,1,180,no,468,49,134.74,205
    9,miolo,front,1,1,180,no,57.33,49,134.67,205
    10,miolo,back,1,2,0,yes,57.33,226,134.67,205
    11,miolo,back,2,2,0,yes,192,226,134.67,205
    12,miolo,front,2,1,180,no,192,49,134.67,205
    13,miolo,front,3,1,180,no,333.26,49,134.74,205
    14,miolo,back,3,2,0,yes,333.26,226,134.74,205
    15,miolo,back,3,1,180,yes,333.19,15,134.81,205
    16,miolo,front,3,2,0,no,333.19,260,134.81,205
    17,miolo,front,2,2,0,no,192,260,134.88,205
    18,miolo,back,2,1,180,yes,192,15,134.88,205
    blank,capa,front,2,1,0,no,165,22,135,205
    19,capa,back,1,1,0,yes,30,22,135,205

    """
  expect run("--csv -", on_two_papers) == CommandResult { stdout }
}

test "folds side by side add nothing to each other's creep" with scenarios {
  input = """
    pages 16
    fold folio = left over
    fold quarto = left over, top over, turn counterclockwise
    size 100 x 150
    allowance 2
    paper grosso = 220 x 170, gripper 10, thickness 0.3
    paper fino = 320 x 240, gripper 10, thickness 0.065, tumble
    section capa = folio on grosso
    section a = quarto on fino
    section b = folio on fino
    bind nest(capa, stack(a, b))
    trim top, right, bottom
    """
  stdout = """
    page,section,side,column,row,rotation,color,x,y,width,height
    1,capa,back,2,1,0,no,110,8,100,150
    2,capa,front,1,1,0,no,10,8,100,150
    3,a,back,2,2,90,no,162,112,150,99.7
    4,a,front,2,1,90,no,162,28.3,150,99.7
    5,a,front,1,1,270,no,8,28.365,150,99.635
    6,a,back,1,2,270,no,8,112,150,99.635
    7,a,back,1,1,270,no,8,12.365,150,99.635
    8,a,front,1,2,270,no,8,128,150,99.635
    9,a,front,2,2,90,no,162,128,150,99.7
    10,a,back,2,1,90,no,162,12.3,150,99.7
    11,b,back,1,1,180,no,60.3,12,99.7,150
    12,b,front,1,1,0,no,60.3,78,99.7,150
    13,b,front,2,1,0,no,160,78,99.7,150
    14,b,back,2,1,180,no,160,12,99.7,150
    15,capa,front,2,1,0,no,110,8,100,150
    16,capa,back,1,1,0,no,10,8,100,150

    """
  expect run("--csv -", input) == CommandResult { stdout }
}

test "a trimmed head fold is rejected if nothing is cut off it" with scenarios {
  input = """
    pages 8
    fold quarto = top over, left over
    size 135 x 205
    paper p = 660 x 480
    section a = quarto on p
    bind a
    trim top
    """
  stderr = "-:5:9: the knife misses a fold at the top of section \"a\"; the allowance must be more than 0 mm\n"
  expect run("--csv -", input) == rejected(stderr)
}

test "a trimmed spine is rejected if the knife misses the center fold" with scenarios {
  input = """
    pages 160
    fold octavo = right over, top over, left over
    size 135 x 205
    allowance 3
    paper jornal = 660 x 480, thickness 0.1
    section {numbered(10)} = octavo on jornal
    bind nest({numbered(10)})
    trim top, right, bottom, left
    """
  stderr = "-:6:45: the knife misses a fold at the left of section \"s10\"; the allowance must be more than 3.9 mm\n"
  expect run("--csv -", input) == rejected(stderr)
}

test "the allowance has to get past the deepest fold, and not just reach it" with scenarios {
  input = """
    pages 12
    fold folio = left over
    size 100 x 150
    allowance 0.35
    paper grosso = 220 x 170, gripper 10, thickness 0.3
    paper fino = 220 x 170, gripper 10, thickness 0.05
    section capa = folio on grosso
    section a = folio on fino
    section b = folio on fino
    bind nest(capa, a, b)
    trim left
    """
  stderr = "-:9:9: the knife misses a fold at the left of section \"b\"; the allowance must be more than 0.35 mm\n"
  stdout = """
    page,section,side,column,row,rotation,color,x,y,width,height
    1,capa,back,2,1,0,no,110.351,10,100,150
    2,capa,front,1,1,0,no,9.649,10,100,150
    3,a,back,2,1,0,no,110.351,10,100,150
    4,a,front,1,1,0,no,9.649,10,100,150
    5,b,back,2,1,0,no,110.351,10,100,150
    6,b,front,1,1,0,no,9.649,10,100,150
    7,b,front,2,1,0,no,110.351,10,100,150
    8,b,back,1,1,0,no,9.649,10,100,150
    9,a,front,2,1,0,no,110.351,10,100,150
    10,a,back,1,1,0,no,9.649,10,100,150
    11,capa,front,2,1,0,no,110.351,10,100,150
    12,capa,back,1,1,0,no,9.649,10,100,150

    """
  expect run("--csv -", input) == rejected(stderr)
  expect run("--csv -", input.replace("0.35", "0.351")) == CommandResult { stdout }
}

// ---- A bleed ----

test "the sheets of a plan with a bleed" with scenarios {
  stdout = """
    3 pages in a booklet of 4, on 1 sheet
    Blanks: 1 after page 3
    Trim: top, right, bottom
    Size: 135 x 205 mm
    Bleed: 2 mm
    Creep: none
    Spine: can be stapled through the center fold
    Color: none

    An arrow points to the top of its page. Each back is drawn as you see it
    after turning the sheet over like a page. Start folding with the front up.

    Section capa: folio, 2 across and 1 down
      Paper couche: needs 276 x 221 of 330 x 240 mm
      1. fold the left half over

      capa front: 2-3
      ┌───────┬───────┐
      │  2 ↑  │  3 ↑  │
      └───────┴───────┘

      capa back: 1
      ┌───────┬───────┐
      │ blank │  1 ↑  │
      └───────┴───────┘

    """
  expect run("-", with_bleed) == CommandResult { stdout }
}

test "with a bleed, the CSV has the rectangle that each page is printed in" with scenarios {
  stdout = """
    page,section,side,column,row,rotation,color,x,y,width,height,print_x,print_y,print_width,print_height
    1,capa,back,2,1,0,no,165,22,135,205,165,20,137,209
    2,capa,front,1,1,0,no,30,22,135,205,28,20,137,209
    3,capa,front,2,1,0,no,165,22,135,205,165,20,137,209
    blank,capa,back,1,1,0,no,30,22,135,205,,,,

    """
  expect run("--csv -", with_bleed) == CommandResult { stdout }
}

test "a bleed grows from the edge that creep has narrowed, on a tumbled sheet too" with scenarios {
  input = """
    pages 12
    fold folio = left over
    fold quarto = top over, left over
    size 135 x 205
    allowance 3
    bleed 3
    paper couche = 330 x 240, gripper 10, thickness 0.12
    paper jornal = 330 x 480, gripper 12, thickness 0.07, tumble
    section capa = folio on couche
    section miolo = quarto on jornal
    bind nest(capa, miolo)
    trim top, right, bottom
    color 1-1
    """
  stdout = """
    page,section,side,column,row,rotation,color,x,y,width,height,print_x,print_y,print_width,print_height
    1,capa,back,2,1,0,yes,165,22,135,205,165,19,138,211
    2,capa,front,1,1,0,no,30,22,135,205,27,19,138,211
    3,miolo,back,1,1,180,no,30.12,15,134.88,205,27.12,12,137.88,211
    4,miolo,front,1,2,0,no,30.12,260,134.88,205,27.12,257,137.88,211
    5,miolo,front,1,1,180,no,30.19,49,134.81,205,27.19,46,137.81,211
    6,miolo,back,1,2,0,no,30.19,226,134.81,205,27.19,223,137.81,211
    7,miolo,back,2,2,0,no,165,226,134.81,205,165,223,137.81,211
    8,miolo,front,2,1,180,no,165,49,134.81,205,165,46,137.81,211
    9,miolo,front,2,2,0,no,165,260,134.88,205,165,257,137.88,211
    10,miolo,back,2,1,180,no,165,15,134.88,205,165,12,137.88,211
    11,capa,front,2,1,0,no,165,22,135,205,165,19,138,211
    12,capa,back,1,1,0,yes,30,22,135,205,27,19,138,211

    """
  expect run("--csv -", input) == CommandResult { stdout }
}

test "a page on its side bleeds wherever its trimmed edges lie" with scenarios {
  input = """
    bleed 1.250
    pages 4
    fold deitado = top over, turn counterclockwise
    size 135 x 205
    allowance 3
    paper offset = 240 x 330, gripper 10
    section s = deitado on offset
    bind s
    trim top, left
    """
  stdout = """
    page,section,side,column,row,rotation,color,x,y,width,height,print_x,print_y,print_width,print_height
    1,s,back,1,1,270,no,19,44,205,135,17.75,44,206.25,136.25
    2,s,front,1,1,90,no,16,44,205,135,16,44,206.25,136.25
    3,s,front,1,2,90,no,16,185,205,135,16,183.75,206.25,136.25
    4,s,back,1,2,270,no,19,185,205,135,17.75,183.75,206.25,136.25

    """
  expect run("--csv -", input) == CommandResult { stdout }
}

test "a bleed of 0 still has its columns" with scenarios {
  input = """
    pages 2
    fold folha = flat
    size 135 x 205
    allowance 3
    bleed 0
    paper offset = 210 x 297
    section s = folha on offset
    bind s
    trim top, right, bottom, left
    """
  stdout = """
    page,section,side,column,row,rotation,color,x,y,width,height,print_x,print_y,print_width,print_height
    1,s,front,1,1,0,no,37.5,89,135,205,37.5,89,135,205
    2,s,back,1,1,0,no,37.5,89,135,205,37.5,89,135,205

    """
  expect run("--csv -", input) == CommandResult { stdout }
}

test "a bleed is rejected without a size, or if it's repeated" with scenarios {
  input = """
    pages 4
    bleed 2
    fold folio = left over
    section capa = folio
    bind capa
    trim top, right, bottom
    """
  expect run("-", input)
    == rejected("-:2:1: \"bleed\" needs a statement such as \"size 135 x 205\"\n")
  expect run("-", with_bleed + "bleed 2\n")
    == rejected("-:10:1: a plan can have only one \"bleed\"\n")
}

test "a bleed that has no room prints no sheets" with scenarios {
  stderr = "-:6:9: a bleed of 4 mm makes page 1 of section \"capa\" enter the gripper margin, since the allowance is 3 mm\n"
  for command in ["-", "--csv -"] {
    expect run(command, with_bleed.replace("bleed 2", "bleed 4")) == rejected(stderr)
  }
}

test "bleeds that overlap are rejected" with scenarios {
  input = """
    pages 8
    fold quarto = top over, left over
    size 135 x 205
    allowance 3
    bleed 3.001
    paper jornal = 330 x 480, gripper 12
    section miolo = quarto on jornal
    bind miolo
    trim top
    """
  stderr = "-:7:9: a bleed of 3.001 mm makes page 2 of section \"miolo\" overlap page 3, since the allowance is 3 mm\n"
  expect run("-", input) == rejected(stderr)
}
