// The terms that the reader's claims use. They spell out the columns' names for themselves, and
// call none of the reader's code.
part of policy_file

spec fn names_in(header: [u8]) -> [[u8]] {
  csv.cells_of(header, ',').map(name => name.trim().lower_ascii())
}

spec fn has_each_column_once(names: [[u8]]) -> Bool {
  names.count(name => name == "written") == 1
    and names.count(name => name == "term_months") == 1
    and names.count(name => name == "premium_cents") == 1
    and names.count(name => name == "method") == 1
    and names.count(name => name == "cancelled" or name == "canceled") <= 1
    and names.count(name => name == "refund_cents") <= 1
}

// True if a header that speaks of cancellations or refunds has the column that they're read from.
spec fn overlooks_no_column(names: [[u8]]) -> Bool {
  every name in names {
    (not name.contains("cancel") or names.any(it => it == "cancelled" or it == "canceled"))
      and (not name.contains("refund") or names.any(it => it == "refund_cents"))
  }
}

spec fn is_whole_row(line: [u8]) -> Bool {
  csv.is_record(line, ',', Int.max_value()) and not line.has('\r')
}

// True if a row with these cells, under these column names, describes the policy.
spec fn spells(names: [[u8]], cells: [[u8]], policy: Policy) -> Bool {
  time.parsed_date(value_under(["written"], names, cells)) == policy.written
    and parsed_int(value_under(["term_months"], names, cells)) == policy.term
    and parsed_int(value_under(["premium_cents"], names, cells)) == policy.premium
    and value_under(["method"], names, cells).lower_ascii().replace("-", " ")
      == match policy.method {
        :daily => "daily"
        :twenty_fourths => "24ths"
        :rule_of_78 => "rule of 78"
      }
    and spells_cancellation(
      value_under(["cancelled", "canceled"], names, cells),
      policy.cancelled?.day,
    )
    and spells_refund(value_under(["refund_cents"], names, cells), policy)
}

spec fn spells_refund(value: [u8], policy: Policy) -> Bool {
  ending = policy.cancelled else return value == "" or parsed_int(value) == 0
  if ending.refund is some(paid) { parsed_int(value) == paid } else { value == "" }
}

spec fn spells_cancellation(value: [u8], cancelled: Date?) -> Bool {
  if cancelled is some(day) { time.parsed_date(value) == day } else { value == "" }
}

// The value in the first column that has one of these spellings, which is blank if none has.
spec fn value_under(spellings: [[u8]], names: [[u8]], cells: [[u8]]) -> [u8] {
  at = names.find_where(name => spellings.has(name)) else return []
  if at < cells.size { cells[at].trim() } else { [] }
}
