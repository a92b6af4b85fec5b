// tiles [--brief] FILE
//
// Reads a set of shapes and any floor that they're for, and prints the report.
import cli
import io
import system
import ./catalog { Catalog }
import ./counting { Counting }
import ./findings
import ./floor_block
import ./floors { cover_no_floor }
import ./meetings { AnglesTooFine }
import ./plans { Plan }
import ./report
import ./shape_file { Mistake }
import ./shapes { Shape }
import ./sorts { TooManySorts }
import ./surveys
import ./warnings { Warning }

// Finds which tile corners can meet in a full turn, and the proportions that a floor would need.
data Options {
  file: cli.FileOrDash,  // the shapes, or - for standard input
  brief: Bool,           // leave out the list of meeting points
}

Options is cli.Cli { file as "FILE", brief as "-b --brief" }

const exit_ruled_out: u8 = 1
const exit_trouble: u8 = 2

// With more sorts, a hint suggests --brief, since solving for each one's share gets slow.
const max_sorts_without_hint = 1000

data Input { catalog: Catalog, warnings: List<Warning>, plan: Plan? }

fn read_input(file: cli.FileOrDash) -> Input {
  bytes = io.reader_or_stdin(file.path()).read_all()
  text = bytes.utf8() else fail Mistake { line: none, message: "it isn't UTF-8 text" }
  contents = shape_file.parse(text)
  found = warnings.find(contents)
  catalog = Catalog(contents.shapes)
  plan = contents.floor_lines.map(block => floor_block.parse(block, catalog))
  Input { catalog, warnings: found, plan }
}

spec fn were_read(shapes: [Shape]) -> Bool {
  any shape_file.parse(_) returned parsed { parsed.shapes == shapes }
}

fn run(options: Options) -> u8 {
  // The report is about the shapes that were read, and only --brief leaves out a section.
  claim before findings.text(counting, _, _) { were_read(counting.catalog.shapes) }
  claim before report.meeting_points(counting, _, _) { were_read(counting.catalog.shapes) }
  claim if succeeds {
    findings.text called and (options.brief or report.meeting_points called)
  }

  // The order is for the floor that was read.
  claim before findings.text(_, _, plan) {
    every floor_block.parse(_, _) returned parsed { plan == parsed }
  }

  claim before report.meeting_points(survey: survey) {
    survey.limits.listed_ways == 1_000_000 and survey.limits.sorts_with_shares == 5000
  }

  // Nobody waits for the shares of more than 5,000 sorts.
  claim before Counting.meeting_shares(counting) { counting.meetings.size <= 5000 }

  // A set is refused for its sorts only if it has too many, and then nothing is printed.
  claim if fails TooManySorts(_) {
    report.corners never called and any catalog: Catalog {
      were_read(catalog.shapes) and meetings.are_more_than(catalog.kinds, 1_000_000)
    }
  }

  claim if succeeds and result == 1 {
    any shape_file.parse(_) returned parsed { cover_no_floor(parsed.shapes) }
  }

  input = read_input(options.file)
  counting = Counting(input.catalog)
  if not options.brief and counting.meetings.size > max_sorts_without_hint {
    count = counting.meetings.size
    Log.line(
      "tiles: {count} sorts of meeting point may take long to list. --brief leaves them out."
    )
  }

  verdict = counting.verdict()
  io.with_stdout(add => {
    add(report.corners(counting.catalog))
    for warning in input.warnings { add(report.warning_line(counting.catalog, warning)) }
    if not options.brief {
      report.meeting_points(counting, surveys.of(counting, verdict, surveys.Limits {}), add)
    }

    add(findings.text(counting, verdict, input.plan))
  })

  if verdict is :ruled_out(_) { exit_ruled_out } else { 0 }
}

fn main() -> u8 {
  options = cli.read<Options>("tiles") catch e { return cli.report(e) }
  run(options) catch e {
    message = match e {
      io.Error(error) => error.unquoted()
      Mistake(mistake) => mistake.located_in(options.file.text())
      AnglesTooFine(_) => "the angles' common denominator has to be below 2^62"
      TooManySorts(refusal) =>
        "there are more than {refusal.limit.with_commas()} sorts of meeting point. "
          + "Try fewer shapes, or leave out the thinnest."
    }

    io.report(exit_trouble, "tiles: {system.unquoted_line(message)}")
  }
}
