import cli
import io
import time { YearMonth }
import ./policy_file
import ./report
import ./reserve

// Prints the unearned premium reserve by writing month and valuation month.
data Options {
  policies: cli.File,  // a CSV file with the columns written, term_months, premium_cents and method
  first: YearMonth,    // the first valuation month
  last: YearMonth,     // the last valuation month
} where first <= last, "--from is after --to"

Options is cli.Cli {
  policies as "POLICIES", first as "--from YYYY-MM", last as "--to YYYY-MM"
}

fn main() -> u8 {
  options = cli.read<Options>("unearned") catch e { return cli.report(e) }
  text = io.read_text(options.policies.path()) catch e { return io.report(1, "unearned: {e}") }
  policies = policy_file.parse(text) catch e {
    return io.report(1, "unearned: {options.policies}: {e}")
  }

  reserves = reserve.tabulate(policies, options.first.through(options.last))
  io.write_stdout(report.render(reserves)) catch e {
    return io.report(1, "unearned: the table wasn't printed: {e}")
  }

  0
}
