// The roll-forward: why the reserve moved in each valuation month.
part roll_forward_proofs

import time { YearMonth }
import ./earning { Cents, Policy, parts_fit, total_fits }
import ./movement { are_consecutive, earned_of, opening_of, written_of }
import ./reserve { Table, held }

// The movement of the reserve in one month, or over the whole range. Earned is negative if refunds
// took back more than was earned.
pub data Column { opening: Cents, written: Cents, earned: Int, returned: Cents, closing: Cents }

spec fn Column.balances(self) -> Bool { @opening + @written - @earned - @returned == @closing }

// Earned is the rest of the movement.
fn balanced(opening: Cents, written: Cents, returned: Cents, closing: Cents) -> Column {
  Column { opening, written, earned: opening + written - returned - closing, returned, closing }
}

pub type RollForward {
  pub readonly months: List<YearMonth>,
  pub readonly columns: List<Column>,
  pub readonly total: Column,
}
  claim @columns.size == @months.size and @columns.size > 0

  // Every column balances to the cent, and each month opens as the one before it closed.
  claim @total.balances() and every column in @columns { column.balances() }
  claim every at in 1..@columns.size { @columns[at].opening == @columns[at - 1].closing }

  // The total has the first opening, the sums of the next three lines, and the last closing.
  claim @total.opening == @columns[0].opening
    and @total.written == @columns.sum(column => column.written)
    and @total.earned == @columns.sum(column => column.earned)
    and @total.returned == @columns.sum(column => column.returned)
    and @total.closing == @columns[@columns.size - 1].closing

// True if each line is the sum of the per-policy amounts for that month.
spec fn is_column_of(column: Column, policies: [Policy], month: YearMonth) -> Bool {
  column.opening == policies.sum(policy => opening_of(policy, month))
    and column.written == policies.sum(policy => written_of(policy, month))
    and column.earned == policies.sum(policy => earned_of(policy, month))
    and column.returned == policies.sum(policy => policy.returned(month))
    and column.closing == policies.sum(policy => held(policy, month))
}

fn opening_reserve(policies: [Policy], month: YearMonth) -> Cents {
  proved require total_fits(policies)
  claim never panics
  claim result == policies.sum(policy => opening_of(policy, month))

  // Nothing can have been written before the calendar's first month.
  previous = month.plus_months(-1) else return 0
  reserve.reserve(policies, previous)
}

fn month_column(policies: [Policy], month: YearMonth, opening: Cents, closing: Cents) -> Column {
  proved require total_fits(policies)
  proved require opening == policies.sum(policy => opening_of(policy, month))
  proved require closing == policies.sum(policy => held(policy, month))
  claim never panics
  claim is_column_of(result, policies, month) and result.balances()

  written = add_up(policies, policy => written_of(policy, month))
  returned = add_up(policies, policy => policy.returned(month))

  proof parts_fit(policies, policy => opening_of(policy, month) + written_of(policy, month))
  proof parts_fit(policies, policy => policy.returned(month) + held(policy, month))

  // Without this step, the proof takes a long search.
  prove opening + written - returned - closing
      == policies.sum(policy => earned_of(policy, month)) by {
    earned_is_the_rest(policies, month)
  }

  balanced(opening, written, returned, closing)
}

fn add_up(policies: [Policy], part_of: fn(Policy) -> Int) -> Cents {
  proved require total_fits(policies)
  proved require every policy in policies { 0 <= part_of(policy) <= policy.premium }
  claim result == policies.sum(part_of)

  proof parts_fit(policies, part_of)
  policies.sum(part_of)
}

// Explains the booked reserves in a table that was made from these policies.
pub fn explain(policies: [Policy], booked: Table) -> RollForward {
  proved require total_fits(policies) and are_consecutive(booked.months)
  proved require every at, month in booked.months {
    booked.reserves[at] == policies.sum(policy => held(policy, month))
  }

  claim never panics
  claim result.months == booked.months
  claim every at, column in result.columns {
    is_column_of(column, policies, booked.months[at]) and column.closing == booked.reserves[at]
  }

  opening = opening_reserve(policies, booked.months[0])
  var columns = List<Column>()
  for at, month in booked.months {
    // The columns so far are right, and each opens as the one before it closed.
    invariant columns.size == at and every i, done in columns {
      is_column_of(done, policies, booked.months[i])
        and done.balances()
        and done.opening == (if i == 0 { opening } else { booked.reserves[i - 1] })
        and done.closing == booked.reserves[i]
    }

    before = if at == 0 { opening } else { booked.reserves[at - 1] }
    columns.push(month_column(policies, month, before, booked.reserves[at]))
  }

  proof range_fits(policies, booked.months, columns)
  proof earned_adds_up(columns)
  RollForward { months: booked.months, columns, total: total_of(columns) }
}

fn total_of(columns: [Column]) -> Column {
  proved require columns.size > 0 and totals_fit(columns)
  claim never panics

  opening = columns[0].opening
  written = columns.sum(column => column.written)
  returned = columns.sum(column => column.returned)
  balanced(opening, written, returned, columns[columns.size - 1].closing)
}
