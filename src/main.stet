import cli
import io
import time { YearMonth }
import ./drawing { Drawing }
import ./heatmap
import ./movement
import ./policy_file
import ./ppm
import ./report
import ./reserve { Table }
import ./roll_forward
import ./summary
import ./svg

// Prints the unearned premium reserve by writing month and valuation month, and saves it as a
// heatmap.
data Options {
  // a CSV file with the columns written, term_months, premium_cents, method,
  // and optionally cancelled, which is empty or the first day without cover,
  // and refund_cents, which is empty or what a cancellation really paid back
  policies: cli.File,
  first: YearMonth,    // the first valuation month
  last: YearMonth,     // the last valuation month, for a range of at most 600 months
  out: cli.File,       // where to save the heatmap, ending in .svg or .ppm
  roll_forward: Bool,  // also print the premium written, earned and returned in each month
}
  where first <= last, "--from is after --to",
    first.months_until(last) < 600, "a range may have 600 valuation months at most"

Options is cli.Cli {
  policies as "POLICIES", first as "--from YYYY-MM", last as "--to YYYY-MM", out as "-o --out FILE"
}

// This is a function for the sake of its claim. The roll-forward needs consecutive months, and the
// prover doesn't find that they are if the call of `through` is written in main.
fn Options.valuation_months(self) -> List<YearMonth> {
  claim result == @first.through(@last) and movement.are_consecutive(result)

  @first.through(@last)
}

type Format = svg | ppm

fn format_of(name: Str) -> Format? {
  (_, extension) = name.cut_last('.')
  Format.from_name((try extension).lower_ascii())
}

fn save_heatmap(reserves: Table, format: Format, path: Path) {
  picture = heatmap.draw(reserves)
  io.save_with(path, add => match format {
    :svg => svg.write(picture, add)
    :ppm => ppm.write(picture, add)
  })
}

spec fn is_the_heatmap(picture: Drawing) -> Bool {
  last heatmap.draw returned made and identical(made, picture)
}

fn main() -> u8 {
  // The table is made from all the policies in the named file, for the months that were asked for.
  claim before reserve.tabulate(policies, months) {
    any cli.read<Options>(_, _, _, _, _) returned options {
      months == options.first.through(options.last) and any io.read_text(path, _) returned text {
        path == options.policies.path()
          and any policy_file.parse(given) returned parsed { given == text and parsed == policies }
      }
    }
  }

  // No file is read unless the range has from 1 to 600 months, counting both ends.
  claim before io.read_text {
    any cli.read<Options>(_, _, _, _, _) returned options {
      1 <= options.first.months_until(options.last) + 1 <= 600
    }
  }

  // Nothing is saved or printed until there's a table, and both outputs show that one.
  claim before heatmap.draw(shown) {
    last reserve.tabulate returned made and identical(made, shown)
  }

  claim before report.render(shown, _) {
    last reserve.tabulate returned made and identical(made, shown)
  }

  // The roll-forward is printed just when it's asked for, and explains that table by its policies.
  claim before roll_forward.explain(policies, booked) {
    last reserve.tabulate(given, _) returned made and given == policies and identical(made, booked)
  }

  claim before report.render(_, movements) {
    any cli.read<Options>(_, _, _, _, _) returned options {
      options.roll_forward == (movements is not none)
    }
  }

  claim before report.render(_, movements) {
    if movements is some(shown) {
      last roll_forward.explain returned made and identical(made, shown)
    }
  }

  claim before io.save_with { heatmap.draw returned _ }
  claim before svg.write(picture, _) { is_the_heatmap(picture) }
  claim before ppm.write(picture, _) { is_the_heatmap(picture) }
  claim before io.write_stdout(bytes) { last report.render returned text and bytes == text.bytes }

  // The summary is of all the table's policies. It's written at most once, after the table.
  claim before summary.summarize(policies) {
    last reserve.tabulate(given, _) returned _ and given == policies
  }

  claim before report.summary_line(shown) { last summary.summarize returned made and made == shown }
  claim before Stderr.write(bytes) {
    io.write_stdout returned _ and last report.summary_line returned line and bytes == line.bytes
  }

  claim Stderr.write.calls.size <= 1

  // The only file that's written is the one after --out, and never if that's the file of policies.
  claim never uses files except [files.read, io.save_with]
  claim before io.save_with(path, _, _) {
    any cli.read<Options>(_, _, _, _, _) returned options {
      path == options.out.path() and io.is_same_file(options.policies.path(), path) returned false
    }
  }

  // Unless it only answers the command line, as for --help, an exit code of 0 means that the
  // heatmap was saved and the table and the summary were printed.
  claim if succeeds and result == 0 {
    cli.report called
      or (io.save_with returned _ and io.write_stdout returned _ and Stderr.write returned :done)
  }

  options = cli.read<Options>("unearned") catch e { return cli.report(e) }
  format = format_of(options.out.text()) else return usage_error("--out must end in .svg or .ppm")
  input = options.policies.path()
  text = io.read_text(input) catch e { return io_error(e) }
  overwrites_input = io.is_same_file(input, options.out.path()) catch e { return io_error(e) }
  if overwrites_input { return usage_error("--out is the file of policies") }

  policies = policy_file.parse(text) catch e {
    return io.report(1, "unearned: {options.policies}: {e}")
  }

  reserves = reserve.tabulate(policies, options.valuation_months())
  movements = if options.roll_forward { roll_forward.explain(policies, reserves) } else { none }

  // Saving comes first, since a reader such as `head` ends the program by closing the pipe.
  save_heatmap(reserves, format, options.out.path()) catch e { return io_error(e) }
  io.write_stdout(report.render(reserves, movements)) catch e { return io_error(e) }

  // If standard error can't be written, the exit code is the only way left to say so.
  match Stderr.write(report.summary_line(summary.summarize(policies))) {
    :done => 0
    :failed(_) => 1
  }
}

fn usage_error(message: LogLine) -> u8 { cli.report(cli.invalid("unearned", message)) }

fn io_error(failure: io.Error) -> u8 { io.report(1, "unearned: {failure}") }
