import time { Date }
import ./earning { DrawnCover, cancel, month, policy }

fn explained(policies: [Policy], first: Str, last: Str) -> RollForward {
  explain(policies, reserve.tabulate(policies, month(first).through(month(last))))
}

test "a policy counts even if it's written before the range, or has no row" {
  policies = [
    policy("2025-01-20", 12, 2_400, :twenty_fourths),
    cancel(policy("2026-02-10", 12, 7_800, :rule_of_78), "2026-02-11"),
    policy("2026-03-01", 12, 99_900, :daily),
  ]
  rolled = explained(policies, "2026-01", "2026-02")
  expect rolled.columns == [
    Column { opening: 100, written: 0, earned: 100, returned: 0, closing: 0 },
    Column { opening: 0, written: 7_800, earned: 1_200, returned: 6_600, closing: 0 },
  ]
  expect rolled.total
    == Column { opening: 100, written: 7_800, earned: 1_300, returned: 6_600, closing: 0 }
}

test "the calendar's first month opens at zero" {
  expect explained([policy("0000-01-01", 12, 2_400, :twenty_fourths)], "0000-01", "0000-01").total
    == Column { opening: 0, written: 2_400, earned: 100, returned: 0, closing: 2_300 }
}

test "premiums that add up to 2^63 - 1 cents are exact, up to the calendar's last month" {
  most = Int.max_value() - 1
  policies = [
    cancel(policy("9999-10-31", 2, most, :twenty_fourths), "9999-11-30"),
    policy("9999-11-01", 1, 1, :daily),
  ]
  expect explained(policies, "9999-10", "9999-12").total == Column {
    opening: 0,
    written: most + 1,
    earned: most / 2 + 1,
    returned: most / 2,
    closing: 0,
  }
}

test "refunds that take back 2^63 - 1 cents are exact" {
  most = Int.max_value()
  policies = [
    cancel(policy("2026-01-10", 1, most - 1, :rule_of_78), "2026-02-10", most - 1),
    cancel(policy("2026-01-10", 2, 1, :rule_of_78), "2026-03-10", 1),
  ]
  expect explained(policies, "2026-02", "2026-03").total
    == Column { opening: 0, written: 0, earned: -most, returned: most, closing: 0 }
  expect explained(policies, "2026-01", "2026-03").total
    == Column { opening: 0, written: most, earned: 0, returned: most, closing: 0 }
}

// These months start before any drawn policy is written, and end after it has expired.
fn whole_life(drawn: Policy) -> RollForward { explained([drawn], "2026-12", "2031-08") }

fn column_of(day: Date) -> Int { month("2026-12").months_until(day.year_month()) }

test "a policy earns or returns all its premium, and a cancellation leaves earlier months alone" (
  cover: DrawnCover,
  cents: u32,
) {
  stopped = cover.stopped()

  // Rounding matters most when there are fewer cents than months.
  premium = each(cents, cents % 8)
  in_force = cover.policy(premium)
  whole_term = whole_life(in_force)
  cut_short = whole_life(cancel(in_force, "{stopped}"))

  expect whole_term.total
    == Column { opening: 0, written: premium, earned: premium, returned: 0, closing: 0 }
  expect cut_short.total.earned + cut_short.total.returned == premium
  at = column_of(stopped)
  expect cut_short.columns[..at] == whole_term.columns[..at]
  expect cut_short.columns[at].returned == cut_short.total.returned
  for column in cut_short.columns[at + 1..] {
    expect column == Column { opening: 0, written: 0, earned: 0, returned: 0, closing: 0 }
  }
}

test "a refund is counted once, in its own month, and only moves premium between two lines" (
  cover: DrawnCover,
  premium: u32,
  drawn: u32,
) {
  stopped = cover.stopped()
  in_force = cover.policy(premium)
  var expected = copy whole_life(cancel(in_force, "{stopped}")).columns

  // A refund of more than the policy brings to its last month takes back what was earned.
  edit last = expected[column_of(stopped)]
  brought = last.opening + last.written
  paid = each(0, drawn % (brought + 1), brought, drawn % (Int(premium) + 1), premium)
  last.returned = paid
  last.earned = brought - paid
  refunded = whole_life(cancel(in_force, "{stopped}", paid))
  expect refunded.columns == expected
  expect refunded.total
    == Column { opening: 0, written: premium, earned: premium - paid, returned: paid, closing: 0 }
}
