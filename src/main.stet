// The command: reads the options and the positions, prints the report and picks the exit code.
import cli
import io
import ./catalog
import ./input { Input }
import ./lineup
import ./report { Report }
import ./ruler { Position }
import ./search { Length, PitchRange }
import ./strays { Allowance, estimate_with_strays }

// Estimates a stamp's perforation pitch and gauge from the positions of holes along one edge.
// All lengths are in millimeters.
data Options {
  file: cli.FileOrDash?,  // positions, separated by spaces or lines (default: standard input)
  uncertainty: Length,    // the standard deviation of each position
  min_pitch: Length,      // the smallest plausible spacing between holes
  max_pitch: Length,      // the largest plausible spacing between holes
  strays: Allowance = 0,  // how many of the positions may be false
  catalog: Bool,          // print just the gauge, to the nearest quarter, as in "perf 12½"
} where min_pitch <= max_pitch, "--min-pitch is above --max-pitch"

Options is cli.Cli {
  file as "FILE",
  uncertainty as "-u --uncertainty MM",
  min_pitch as "--min-pitch MM",
  max_pitch as "--max-pitch MM",
  strays as "--strays N"
}

table Exit    | code: u8 {
  chosen      | 0
  tied        | 1
  bad_input   | 2
  output_lost | 3
  poor_fit    | 4
}

fn read_positions(file: Path?) -> List<Position> {
  bytes = io.reader_or_stdin(file).read_all()
  ruler.parse_positions(bytes.utf8_lossy())  // A comment may be in any encoding.
}

fn refuse(exit: Exit, message: LogLine) -> u8 { io.report(exit.code, "perfgauge: {message}") }

fn print(text: Str, exit: Exit) -> u8 {
  io.with_stdout(add => add(text)) catch e { return refuse(:output_lost, "output was lost: {e}") }

  exit.code
}

// Warnings go to standard error, so that they're seen but aren't appended to a list with the line.
fn warn(warnings: [Text]) {
  if not warnings.is_empty() { io.print_error(warnings.join("\n").trim_end()) }
}

fn main() -> u8 {
  // The estimate gets all the positions that were read, with the options that were given.
  claim before Input.of(given, uncertainty, within) {
    (any read_positions(_) returned all_read { identical(all_read, given) })
      and any cli.read<Options>(_, _, _, _, _) returned asked {
        uncertainty == asked.uncertainty
          and within.low == asked.min_pitch
          and within.high == asked.max_pitch
      }
  }

  claim before estimate_with_strays(given, most) {
    (any Input.of(_, _, _) returned built { identical(built, given) })
      and any cli.read<Options>(_, _, _, _, _) returned asked { most == asked.strays }
  }

  // The report is given the estimate's own verdict. A tie's rows are picked from all of its rivals.
  claim before Report.chosen(_, shown) {
    any estimate_with_strays(_, _) returned found {
      found is :chosen(fit) and identical(fit, shown)
    }
  }

  claim before lineup.rows(used, listed) {
    any estimate_with_strays(given, _) returned found {
      found is :tied(tie) and identical(tie, listed) and identical(given, used)
    }
  }

  claim before Report.tied(_, shown) {
    any lineup.rows(_, _) returned fits { identical(fits, shown) }
  }

  claim before catalog.line(shown, uncertainty) {
    any estimate_with_strays(given, _) returned found {
      found is :chosen(fit) and identical(fit, shown) and uncertainty == given.uncertainty
    }
  }

  // The catalog line takes the report's place just when it's asked for and the exit code is 0.
  claim before print(text, exit) {
    any cli.read<Options>(_, _, _, _, _) returned asked {
      if exit is :tied {
        any Report.tied(_, _) returned report { report == text }
      } else if exit is :chosen and asked.catalog {
        any catalog.line(_, _) returned line { line == text }
      } else {
        exit is :chosen | :poor_fit and any Report.chosen(_, _) returned report { report == text }
      }
    }
  }

  // The exit code goes by the estimate alone.
  claim before print(_, exit) {
    any estimate_with_strays(_, _) returned found {
      match found {
        :chosen(fit) => if fit.is_within_noise { exit is :chosen } else { exit is :poor_fit }
        :tied(_) => exit is :tied
        :unusable(_) => false
      }
    }
  }

  // There's no catalog line without that pitch's warnings.
  claim before catalog.line(shown, _) {
    any Report.warnings(_, fit) returned warnings {
      identical(fit, shown) and any warn(given) returned _ { given == warnings }
    }
  }

  options = cli.read<Options>("perfgauge") catch e { return cli.report(e) }
  positions = read_positions(options.file?.path()) catch e {
    return match e {
      ruler.BadPosition(bad) => refuse(:bad_input, bad.message())
      io.Error(reason) => refuse(:bad_input, "{reason}")
    }
  }

  range = PitchRange { low: options.min_pitch, high: options.max_pitch }
  input = Input.of(positions, options.uncertainty, range)
  page = Report { input, lowest: ruler.lowest(positions), most_strays: options.strays }
  match estimate_with_strays(input, options.strays) {
    :chosen(fit) if options.catalog and fit.is_within_noise => {
      warn(page.warnings(fit))
      print(catalog.line(fit, options.uncertainty), :chosen)
    }
    :chosen(fit) => print(page.chosen(fit), if fit.is_within_noise { :chosen } else { :poor_fit })
    :tied(tie) => print(page.tied(lineup.rows(input, tie)), :tied)
    :unusable(problem) => refuse(:bad_input, problem.message)
  }
}
