import ./earning { Day, Method, ShortTerm, month, policy }

// Three months of business, out of order, with every method and with cents that don't divide.
pub fn sample_table() -> Table {
  policies = [
    policy("2026-03-10", 6, 100_000, :rule_of_78),
    policy("2026-01-15", 12, 36_500, :daily),
    policy("2025-12-01", 2, 10_001, :twenty_fourths),
    policy("2026-01-31", 12, 240_000, :twenty_fourths),
  ]
  tabulate(policies, month("2026-01").through(month("2026-03")))
}

test "rows are in order, blank before they're written and zero once they're earned" {
  sample = sample_table()
  expect sample.rows == [
    Row { written: month("2025-12"), cells: [2_500, 0, 0] },
    Row { written: month("2026-01"), cells: [264_800, 242_000, 218_900] },
    Row { written: month("2026-03"), cells: [none, none, 71_429] },
  ]
  expect sample.reserves == [267_300, 242_000, 290_329]
  expect sample.largest_cell() == 264_800
}

test "each policy is rounded by itself, so the cents can't drift" {
  pennies = List.filled(1000, policy("2026-01-01", 1, 1, :twenty_fourths))
  tabulated = tabulate(pennies, [month("2026-01")])
  expect tabulated.rows[0].cells == [1000]
  expect tabulated.reserves == [1000]
}

test "business that expired before the range, or comes after it, has no row" {
  policies = [policy("2020-01-01", 12, 100, :daily), policy("2026-02-01", 12, 100, :daily)]
  tabulated = tabulate(policies, [month("2026-01")])
  expect tabulated.rows.is_empty()
  expect tabulated.reserves == [0]
}

test "matches a table that's filled in a cell at a time" (
  drawn: List<(Day, ShortTerm, u32, Method)>,
) {
  start = month("2025-10")
  policies = drawn.map(((day, term, premium, method)) => {
    Policy {
      written: start.first_day().plus_days(day) else panic("in range"),
      term,
      premium,
      method,
    }
  })

  months = month("2026-03").through(month("2026-08"))

  var expected = List<Row>()
  for written in start.through(month("2026-12")) {
    cohort = policies.filter(one => one.written.year_month() == written)
    var cells = List<Cents?>()
    for valued in months {
      amount = cohort.filter_map(one => one.unearned(valued)).sum()
      cells.push(if valued < written { none } else { amount })
    }

    if cells.sum(cell => cell else 0) > 0 { expected.push(Row { written, cells }) }
  }

  tabulated = tabulate(policies, months)
  expect tabulated.rows == expected
  for column, booked in tabulated.reserves {
    expect expected.sum(row => row.cells[column] else 0) == booked
  }
}
