// folds [--csv] PLAN
//
// Exits with 1 if the plan is rejected, with 2 for a wrong command line or a file that can't be
// read, and with 3 if the output was lost.
import cli
import io
import scan
import unicode
import ./impose
import ./mistakes { Mistake }
import ./plan
import ./report

// Works out where each page of a booklet goes on the press sheets.
data Options {
  file: cli.FileOrDash,  // how the sheets are folded, gathered and trimmed, or - for standard input
  csv: Bool,             // list each page's place and rotation as CSV, in place of the diagrams
}

Options is cli.Cli { file as "PLAN" }

// Unicode's line endings, apart from LF. CR LF comes first, so that it counts as one.
const line_endings: List<Text> = ["\r\n", "\r", "\u{b}", "\u{c}", "\u{85}", "\u{2028}", "\u{2029}"]

// Editors differ over byte-order marks, how they store an accented letter, and how they end a line.
// Comments and line numbers go by LF alone.
fn normalized(written: Str) -> Text {
  var text = unicode.nfc(written.trim_prefix("\u{feff}"))
  for ending in line_endings { text = text.replace(ending, "\n") }
  text
}

fn compile(text: Str, as_csv: Bool) -> Text {
  claim if succeeds { impose.impose returned _ }

  source = plan.parse(text)
  layout = impose.impose(source)
  if as_csv { report.csv(source, layout) } else { report.sheets(source, layout) }
}

fn reject(file: Str, text: Str, mistake: Mistake) -> u8 {
  place = mistake.at.map(at => {
    position = scan.position(text, at)
    ":{position.line}:{position.column}"
  })

  io.print_error("{file}{place else ""}: {mistake.message}")
  1
}

fn main() -> u8 {
  // A rejected plan prints no sheets. The calls of cli only print help, and never see a plan.
  claim before io.with_stdout(_) { compile returned _ }
  claim never uses Stdout except [io.with_stdout, cli.read, cli.report]
  claim if compile failed _ { result == 1 }

  options = cli.read<Options>("folds") catch e { return cli.report(e) }
  bytes = io.reader_or_stdin(options.file.path()).read_all() catch e {
    return io.report(2, "folds: {e}")
  }

  name = options.file.text()
  written = bytes.utf8()
    else return reject(name, "", Mistake { at: none, message: "the plan has to be saved as UTF-8" })

  text = normalized(written)
  output = compile(text, options.csv) catch mistake { return reject(name, text, mistake) }
  io.with_stdout(add => add(output)) catch e {
    return io.report(3, "folds: the output is incomplete: {e}")
  }

  0
}
