// Why the roll-forward's lines add up, and can't overflow.
part of roll_forward

proof fn earned_is_the_rest(policies: [Policy], month: YearMonth) {
  claim policies.sum(policy => earned_of(policy, month))
    == policies.sum(policy => opening_of(policy, month))
      + policies.sum(policy => written_of(policy, month))
      - policies.sum(policy => policy.returned(month))
      - policies.sum(policy => held(policy, month))

  if policies.size > 0 { earned_is_the_rest(policies[..policies.size - 1], month) }
}

// What a policy brings to the first `count` months: its opening amount, or else its premium if it's
// written in one of them.
spec fn brought_in(policy: Policy, first: YearMonth, count: Int) -> Int {
  opening_of(policy, first) + if 0 <= -policy.age(first) < count { policy.premium } else { 0 }
}

// What a policy returns in the first `count` months.
spec fn paid_out(policy: Policy, first: YearMonth, count: Int) -> Int {
  ending = policy.cancelled else return 0
  month = ending.day.year_month()
  if 0 <= first.months_until(month) < count { policy.returned(month) } else { 0 }
}

// True if what comes into the reserve over these columns fits an Int, and so does what's returned
// or left.
spec fn totals_fit(columns: [Column]) -> Bool {
  columns[0].opening + columns.sum(column => column.written) <= Int.max_value()
    and columns.sum(column => column.returned) + columns[columns.size - 1].closing
      <= Int.max_value()
}

// No total can overflow, since each policy comes in once and is returned at most once.
proof fn range_fits(policies: [Policy], months: [YearMonth], columns: [Column]) {
  require total_fits(policies) and are_consecutive(months) and columns.size == months.size
  require every at, column in columns { is_column_of(column, policies, months[at]) }
  claim totals_fit(columns)

  first = months[0]
  last = months[months.size - 1]
  count = months.size
  counts_each_once(policies, months, columns)
  parts_fit(policies, policy => brought_in(policy, first, count))
  parts_fit(policies, policy => paid_out(policy, first, count) + held(policy, last))
}

proof fn counts_each_once(policies: [Policy], months: [YearMonth], columns: [Column]) {
  require are_consecutive(months) and columns.size == months.size
  require every at, column in columns { is_column_of(column, policies, months[at]) }
  claim columns[0].opening + columns.sum(column => column.written)
    == policies.sum(policy => brought_in(policy, months[0], months.size))
  claim columns.sum(column => column.returned)
    == policies.sum(policy => paid_out(policy, months[0], months.size))

  last = months.size - 1
  if last > 0 { counts_each_once(policies, months[..last], columns[..last]) }
}

// Where each month opens as the one before it closed, the months' Earned add up to the range's.
proof fn earned_adds_up(columns: [Column]) {
  require columns.size > 0 and every column in columns { column.balances() }
  require every at in 1..columns.size { columns[at].opening == columns[at - 1].closing }
  claim columns.sum(column => column.earned)
    == columns[0].opening
      + columns.sum(column => column.written)
      - columns.sum(column => column.returned)
      - columns[columns.size - 1].closing

  if columns.size > 1 { earned_adds_up(columns[..columns.size - 1]) }
}
