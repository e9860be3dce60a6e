// The reserve table: unearned premium by writing month and valuation month.
import time { YearMonth }
import ./earning { Cents, Policy, parts_fit, total_fits }

// A row has a cell for each valuation month, which is none before the row's own month.
pub data Row { written: YearMonth, cells: List<Cents?> }

pub type Table {
  pub readonly months: List<YearMonth>,
  pub readonly rows: List<Row>,
  pub readonly reserves: List<Cents>,
}
  claim @reserves.size == @months.size
  claim every row in @rows { row.cells.size == @months.size }

  // The rows are in order of writing month, and no month has two.
  claim every i in 0..@rows.size {
    every j in i + 1..@rows.size { @rows[i].written < @rows[j].written }
  }

  // Each column's cells sum exactly to that month's booked reserve.
  claim every column in 0..@months.size {
    @rows.sum(row => row.amount(column)) == @reserves[column]
  }

spec fn Row.amount(self, column: Int) -> Int {
  if 0 <= column < @cells.size { @cells[column] else 0 } else { 0 }
}

// What a policy adds to a month's reserve.
pub fn held(policy: Policy, month: YearMonth) -> Int {
  claim if policy.unearned(month) is some(amount) { result == amount } else { result == 0 }

  policy.unearned(month) else 0
}

pub fn reserve(policies: [Policy], month: YearMonth) -> Cents {
  proved require total_fits(policies)
  claim never panics
  claim result == policies.sum(policy => held(policy, month))

  proof parts_fit(policies, policy => held(policy, month))
  policies.sum(policy => held(policy, month))
}

fn cohort_row(written: YearMonth, cohort: [Policy], months: [YearMonth]) -> Row {
  proved require total_fits(cohort)
  claim never panics
  claim result.written == written and result.cells.size == months.size
  claim every column in 0..months.size {
    if written.months_until(months[column]) < 0 {
      result.cells[column] is none
    } else {
      result.cells[column] is some(amount)
        and amount == cohort.sum(policy => held(policy, months[column]))
    }
  }

  var cells = List<Cents?>()
  for month in months {
    cells.push(if written.months_until(month) < 0 { none } else { reserve(cohort, month) })
  }

  Row { written, cells }
}

fn Row.holds_premium(self) -> Bool { @cells.any(cell => cell is some(amount) and amount > 0) }

// One row for each month in which a policy was written, in no particular order.
fn cohort_rows(policies: [Policy], months: [YearMonth]) -> List<Row> {
  proved require total_fits(policies)
  claim never panics
  claim every row in result { is_row_of(row, policies, months) }
  claim months_differ(result)
  claim every column in 0..months.size {
    result.sum(row => row.amount(column)) == policies.sum(policy => held(policy, months[column]))
  }

  cohorts = policies.group_by(policy => policy.written.year_month())
  writing_months = cohorts.keys()
  var rows = List<Row>()
  for at, written in writing_months {
    invariant every row in rows { is_row_of(row, policies, months) }
    invariant rows.size == at and every i in 0..at { rows[i].written == writing_months[i] }
    invariant every column in 0..months.size {
      rows.sum(row => row.amount(column))
        == held_by_cohorts(policies, writing_months[..at], months[column])
    }

    cohort = cohorts.get(written) else panic("it's one of the keys")
    prove identical(cohort, written_in(policies, written))
    prove every month in months {
      held_by_cohorts(policies, writing_months[..at + 1], month)
        == held_by_cohorts(policies, writing_months[..at], month)
          + written_in(policies, written).sum(policy => held(policy, month))
    } by {
      one_more_cohort(policies, writing_months[..at], written, month)
    }

    rows.push(cohort_row(written, cohort, months))
  }

  rows
}

spec fn held_by_cohorts(policies: [Policy], writing_months: [YearMonth], month: YearMonth) -> Int {
  policies.sum(policy => {
    if writing_months.has(policy.written.year_month()) { held(policy, month) } else { 0 }
  })
}

proof fn one_more_cohort(policies: [Policy], done: [YearMonth], next: YearMonth, month: YearMonth) {
  require not done.has(next)
  claim held_by_cohorts(policies, done + [next], month)
    == held_by_cohorts(policies, done, month)
      + written_in(policies, next).sum(policy => held(policy, month))

  if policies.size > 0 {
    one_more_cohort(policies[..policies.size - 1], done, next, month)
  }
}

spec fn months_differ(rows: [Row]) -> Bool {
  every i in 0..rows.size {
    every j in i + 1..rows.size { rows[i].written != rows[j].written }
  }
}

// Puts the rows in order of writing month, and leaves out those with nothing unearned.
fn rows_to_show(rows: [Row]) -> List<Row> {
  proved require months_differ(rows)
  claim every row in result { rows.has(row) and row.holds_premium() }
  claim every i in 0..result.size {
    every j in i + 1..result.size { result[i].written < result[j].written }
  }

  claim every column: Int {
    result.sum(row => row.amount(column)) == rows.sum(row => row.amount(column))
  }

  rows.filter(row => row.holds_premium()).sorted_by(row => row.written)
}

pub fn tabulate(policies: [Policy], months: [YearMonth]) -> Table {
  proved require total_fits(policies)
  claim never panics
  claim result.months == months
  claim every row in result.rows { is_row_of(row, policies, months) }

  // No row is all blanks and zeros.
  claim every row in result.rows {
    any column in 0..months.size { row.amount(column) > 0 }
  }

  // The booked reserve is the sum of the per-policy amounts.
  claim every column in 0..months.size {
    result.reserves[column] == policies.sum(policy => held(policy, months[column]))
  }

  rows = rows_to_show(cohort_rows(policies, months))

  // The reserves come from the policies and not from the cells, so that their agreeing means
  // something.
  reserves = months.map(month => reserve(policies, month))
  Table { months, rows, reserves }
}

// A cell is blank just when it's before the row's writing month. Each of the rest holds the
// policies of that writing month, and no others.
spec fn is_row_of(row: Row, policies: [Policy], months: [YearMonth]) -> Bool {
  row.cells.size == months.size and every column in 0..months.size {
    (row.cells[column] is none) == (months[column] < row.written)
      and row.amount(column)
        == written_in(policies, row.written).sum(policy => held(policy, months[column]))
  }
}

spec fn written_in(policies: [Policy], month: YearMonth) -> [Policy] {
  policies.filter(policy => policy.written.year_month() == month)
}

// The reserve for a month's business only ever unwinds.
pub proof fn rows_never_rise(
  policies: [Policy],
  months: [YearMonth],
  row: Row,
  earlier: Int,
  later: Int,
) {
  require is_row_of(row, policies, months)
  require 0 <= earlier < months.size and 0 <= later < months.size
  require row.written <= months[earlier] <= months[later]
  claim row.amount(later) <= row.amount(earlier)

  cohort = written_in(policies, row.written)
  prove every policy in cohort { held(policy, months[later]) <= held(policy, months[earlier]) } by {
    earning.unearned_never_rises(policy, months[earlier], months[later])
  }
}

pub fn Table.largest_cell(self) -> Cents {
  claim every row in @rows {
    every cell in row.cells { (cell else 0) <= result }
  }

  claim result == 0 or any row in @rows { row.cells.has(result) }

  var largest = 0
  for row in @rows {
    for cell in row.cells {
      if cell is some(amount) { largest = max(largest, amount) }
    }
  }

  largest
}
