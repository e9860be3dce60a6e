// One policy's part in each line of the roll-forward, and the laws that those amounts obey.
import time { Date, YearMonth }
import ./earning { Cents, Policy }
import ./reserve { held }

// What a policy adds to the reserve at the end of the month before.
pub spec fn opening_of(policy: Policy, month: YearMonth) -> Int {
  if month.plus_months(-1) is some(previous) { held(policy, previous) } else { 0 }
}

pub fn written_of(policy: Policy, month: YearMonth) -> Cents {
  claim result == if policy.written.year_month() == month { policy.premium } else { 0 }

  if policy.age(month) == 0 { policy.premium } else { 0 }
}

// Whatever a policy no longer holds, and didn't return, it has earned.
pub spec fn earned_of(policy: Policy, month: YearMonth) -> Int {
  opening_of(policy, month)
    + written_of(policy, month)
    - policy.returned(month)
    - held(policy, month)
}

pub spec fn are_consecutive(months: [YearMonth]) -> Bool {
  months.size > 0 and every at, month in months { months[0].months_until(month) == at }
}

// A policy earns a negative amount only in its month of cancellation, by as much as its refund
// exceeds what was unearned at the end of the month before. No return is negative.
pub proof fn only_a_refund_takes_back(policy: Policy, month: YearMonth) {
  claim policy.returned(month) >= 0
  claim if policy.cancelled is some(ending)
      and ending.day.year_month() == month
      and policy.written.year_month() < month
      and ending.refund is some(paid)
      and paid > opening_of(policy, month) {
    -earned_of(policy, month) == paid - opening_of(policy, month)
  } else {
    earned_of(policy, month) >= 0
  }

  if month.plus_months(-1) is some(previous) and policy.age(previous) >= 0 {
    earning.unearned_never_rises(policy, previous, month)
    if policy.cancelled is some(ending) and ending.day.year_month() == month {
      if ending.refund is none { earning.return_was_unearned(policy, ending.day, previous) }
    }
  }
}

// Over any run of months from its writing to its expiry, a policy earns or returns all its premium.
pub proof fn life_adds_up(policy: Policy, months: [YearMonth]) {
  require are_consecutive(months)
  require policy.age(months[0]) <= 0 and policy.age(months[months.size - 1]) >= policy.term
  claim months.sum(month => earned_of(policy, month) + policy.returned(month)) == policy.premium

  adds_up_so_far(policy, months)
}

proof fn adds_up_so_far(policy: Policy, months: [YearMonth]) {
  require are_consecutive(months) and policy.age(months[0]) <= 0

  spec latest = months[months.size - 1]
  claim months.sum(month => earned_of(policy, month) + policy.returned(month))
      + held(policy, latest)
    == if policy.age(latest) >= 0 { policy.premium } else { 0 }

  if months.size > 1 { adds_up_so_far(policy, months[..months.size - 1]) }
}

pub proof fn cancelling_leaves_the_past(policy: Policy, month: YearMonth) {
  require policy.cancelled is some(ending) and month < ending.day.year_month()

  spec in_force = Policy { ..policy, cancelled: none }
  claim policy.unearned(month) == in_force.unearned(month)
    and opening_of(policy, month) == opening_of(in_force, month)
    and written_of(policy, month) == written_of(in_force, month)
    and earned_of(policy, month) == earned_of(in_force, month)
    and policy.returned(month) == in_force.returned(month)
}

// Over any run of months, a refund is returned once if they have the month of cancellation, and
// otherwise not at all.
pub proof fn refund_counts_once(policy: Policy, months: [YearMonth], day: Date, paid: Cents) {
  require are_consecutive(months)
  require policy.cancelled is some(ending) and ending.day == day and ending.refund == paid
  claim months.sum(month => policy.returned(month))
    == if 0 <= months[0].months_until(day.year_month()) < months.size { paid } else { 0 }

  if months.size > 1 {
    refund_counts_once(policy, months[..months.size - 1], day, paid)
  }
}
