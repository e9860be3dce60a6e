// How much of one policy's premium is still unearned at the end of a month, and how much is
// returned if it's cancelled.
import time { Date, YearMonth }

pub type Cents = Int where it >= 0
pub type Term = Int where it >= 1

pub table Method | label: Str {
  daily          | "daily"
  twenty_fourths | "24ths"
  rule_of_78     | "rule of 78"
}

pub data Cancellation {
  day: Date,              // the first day without cover
  refund: Cents? = none,  // what was really paid back, if that's given
}

pub data Policy {
  written: Date,
  term: Term,
  premium: Cents,
  method: Method,

  // This is behind a pointer because most policies have none, and the time to add up a large book
  // goes by the size of a Policy.
  cancelled: Frozen<Cancellation>? = none,
}
  where fits_calendar(written, term),
    if cancelled is some(ending) {
      can_cancel(written, term, ending.day) and (ending.refund else 0) <= premium
    } else {
      true
    }

// Dates end with the year 9999, so a policy has to expire by then.
pub fn fits_calendar(written: Date, term: Term) -> Bool {
  term <= (9999 - written.year) * 12 + 12 - written.month
}

// A policy may be cancelled on any day from its writing date to its expiry date, both included.
pub fn can_cancel(written: Date, term: Term, day: Date) -> Bool {
  claim result == (fits_calendar(written, term) and is_in_term(written, term, day))

  written.plus_months(term) is some(expiry) and written <= day <= expiry
}

// The same rule, without working out the expiry date. A month that's too short needs no case of its
// own, since all of its days are in the term.
spec fn is_in_term(written: Date, term: Int, day: Date) -> Bool {
  k = 12 * (day.year - written.year) + day.month - written.month
  (k > 0 or (k == 0 and day.day >= written.day))
    and (k < term or (k == term and day.day <= written.day))
}

// No cell or reserve is above the total of the premiums, so if that fits, none can overflow.
pub spec fn total_fits(policies: [Policy]) -> Bool {
  policies.sum(policy => policy.premium) <= Int.max_value()
}

// A sum of parts of the premiums can't overflow at any point on the way.
pub proof fn parts_fit(policies: [Policy], part_of: fn(Policy) -> Int) {
  require total_fits(policies)
  require every policy in policies { 0 <= part_of(policy) <= policy.premium }
  claim policies.sum(part_of) <= Int.max_value()
  claim every count in 0..=policies.size { 0 <= policies[..count].sum(part_of) <= Int.max_value() }
}

// The first day without cover: the same day of the month as the writing date, or the month's last
// day if it's too short for that.
fn Policy.expiry(self) -> Date {
  @written.plus_months(@term) else panic("a policy fits the calendar")
}

// This is 0 in the writing month, and negative before it.
pub fn Policy.age(self, month: YearMonth) -> Int { @written.year_month().months_until(month) }

fn Policy.is_cancelled_by(self, month: YearMonth) -> Bool {
  @cancelled is some(ending) and ending.day.year_month().months_until(month) >= 0
}

// The unearned share in README.md's table, as (left, whole). It calls none of this module's code,
// so that a slip there can't change both.
spec fn stated_share(policy: Policy, month: YearMonth) -> (Int, Int) {
  opaque
  written = policy.written
  n = policy.term
  k = 12 * (month.year - written.year) + month.month - written.month
  match policy.method {
    :daily => {
      first_covered = day_of_month(written.year, written.month, written.day)
      months = 12 * written.year + written.month - 1 + n
      last_covered = day_of_month(months / 12, months % 12 + 1, written.day) - 1
      valued = day_of_month(month.year, month.month, 31)
      (max(last_covered - valued, 0), last_covered - first_covered + 1)
    }
    :twenty_fourths => (max(2 * n - 2 * k - 1, 0), 2 * n)
    :rule_of_78 => {
      r = max(n - k - 1, 0)
      (r * (r + 1), n * (n + 1))
    }
  }
}

// The number of that day in the calendar, or of the month's last day if it has no such day.
spec fn day_of_month(year: Int, month: Int, day: Int) -> Int {
  time.day_number(year, month, min(day, time.month_length(year, month)))
}

// The fraction of a premium that's unearned, or that's returned.
data Share { left: Int, whole: Int }

fn Share.of(self, premium: Cents) -> Cents {
  premium.mul_div(@left, @whole, :half_up) else panic("a share is at most the whole")
}

fn Policy.unearned_share(self, month: YearMonth) -> Share {
  require 0 <= @age(month) < @term
  claim 0 <= result.left < result.whole

  // The rule of 78 is stated without halving its sums of digits.
  claim stated_share(self, month)
    == if @method is :rule_of_78 {
      (2 * result.left, 2 * result.whole)
    } else {
      (result.left, result.whole)
    }

  age = @age(month)
  match @method {
    // The writing date and the valuation date are both earned days.
    :daily => {
      expiry = @expiry()
      Share {
        left: max(time.days_between(month.last_day(), expiry) - 1, 0),
        whole: time.days_between(@written, expiry),
      }
    }

    // Cover is taken to start in the middle of the writing month, so this counts half months.
    :twenty_fourths => Share { left: 2 * (@term - age) - 1, whole: 2 * @term }

    // The months weigh term, term - 1, … 1, starting with the writing month.
    :rule_of_78 => Share { left: sum_of_digits(@term - age - 1), whole: sum_of_digits(@term) }
  }
}

fn sum_of_digits(months: Int) -> Int {
  claim 2 * result == months * (months + 1)

  months * (months + 1) / 2
}

// Returns none before the writing month, when the policy isn't on the books yet.
pub fn Policy.unearned(self, month: YearMonth) -> Cents? {
  claim never panics
  claim (result is none) == (month < @written.year_month())
  claim if result is some(amount) { 0 <= amount <= @premium }

  // Nothing is held once the term has run out.
  claim if @written.year_month().months_until(month) >= @term { result == 0 }

  // Nor is anything held from the end of the month of cancellation on. Until then, the amount is
  // the stated share of the premium to the nearest cent, with halves going up.
  claim if @cancelled is some(ending) and ending.day <= month.last_day() {
    result == 0
  } else if result is some(amount) {
    (left, whole) = stated_share(self, month)
    -whole < 2 * (amount * whole - @premium * left) <= whole
  }

  if @age(month) < 0 { return none }
  if @age(month) >= @term or @is_cancelled_by(month) { return 0 }
  @unearned_share(month).of(@premium)
}

pub proof fn unearned_never_rises(policy: Policy, earlier: YearMonth, later: YearMonth) {
  require earlier.months_until(later) >= 0
  claim if policy.unearned(earlier) is some(before) {
    policy.unearned(later) is some(after) and after <= before
  }

  if policy.age(earlier) >= 0 and policy.age(later) < policy.term {
    share_never_rises(policy, earlier, later)
  }
}

proof fn share_never_rises(policy: Policy, earlier: YearMonth, later: YearMonth) {
  require 0 <= policy.age(earlier) <= policy.age(later) < policy.term

  spec before = policy.unearned_share(earlier)
  spec after = policy.unearned_share(later)
  claim after.whole == before.whole and after.left <= before.left
}

// The returned share in README.md's table, as (left, whole). Like stated_share, it calls none of
// this module's code.
spec fn stated_return(policy: Policy, cancelled: Date) -> (Int, Int) {
  opaque
  written = policy.written
  n = policy.term
  k = 12 * (cancelled.year - written.year) + cancelled.month - written.month
  match policy.method {
    :daily => {
      months = 12 * written.year + written.month - 1 + n
      expiry = day_of_month(months / 12, months % 12 + 1, written.day)
      (
        expiry - day_of_month(cancelled.year, cancelled.month, cancelled.day),
        expiry - day_of_month(written.year, written.month, written.day),
      )
    }
    :twenty_fourths => (n - k, n)
    :rule_of_78 => {
      r = max(n - k - 1, 0)
      (r * (r + 1), n * (n + 1))
    }
  }
}

fn Policy.returned_share(self, cancelled: Date) -> Share {
  require can_cancel(@written, @term, cancelled)
  claim 0 <= result.left <= result.whole and result.whole > 0
  claim stated_return(self, cancelled)
    == if @method is :rule_of_78 {
      (2 * result.left, 2 * result.whole)
    } else {
      (result.left, result.whole)
    }

  age = @age(cancelled.year_month())
  match @method {
    :daily => {
      expiry = @expiry()
      Share {
        left: time.days_between(cancelled, expiry),
        whole: time.days_between(@written, expiry),
      }
    }

    // Cover is taken to stop in the middle of a month, as it started.
    :twenty_fourths => Share { left: @term - age, whole: @term }

    // The month of cancellation is earned whole.
    :rule_of_78 => Share {
      left: sum_of_digits(max(@term - age - 1, 0)),
      whole: sum_of_digits(@term),
    }
  }
}

// The premium that's returned in this month, which is zero unless it's the month of cancellation.
pub fn Policy.returned(self, month: YearMonth) -> Cents {
  claim never panics
  claim result <= @premium

  // It's the refund, if that's given. If not, it's the whole premium on the writing date, and on
  // any other day it's the stated share to the nearest cent, with halves going up.
  claim if @cancelled is some(ending)
      and ending.day.year == month.year
      and ending.day.month == month.month {
    (left, whole) = stated_return(self, ending.day)
    if ending.refund is some(paid) {
      result == paid
    } else if ending.day == @written {
      result == @premium
    } else {
      -whole < 2 * (result * whole - @premium * left) <= whole
    }
  } else {
    result == 0
  }

  ending = @cancelled else return 0
  if ending.day.year_month() != month { return 0 }
  if ending.refund is some(paid) { return paid }
  if ending.day == @written { return @premium }
  @returned_share(ending.day).of(@premium)
}

// Unlike a refund that's given, a method's own return is never more than was still unearned.
pub proof fn return_was_unearned(policy: Policy, day: Date, previous: YearMonth) {
  require policy.cancelled is some(ending) and ending.day == day and ending.refund is none
  require policy.age(previous) >= 0 and previous.months_until(day.year_month()) == 1
  claim policy.unearned(previous) is some(amount) and policy.returned(day.year_month()) <= amount

  returned = policy.returned_share(day)
  held = policy.unearned_share(previous)
  rounding_keeps_order(returned, held, policy.premium)
}

proof fn rounding_keeps_order(smaller: Share, larger: Share, premium: Cents) {
  require 0 <= smaller.left <= smaller.whole and smaller.whole > 0
  require 0 <= larger.left <= larger.whole and larger.whole > 0
  require smaller.left * larger.whole <= larger.left * smaller.whole
  claim smaller.of(premium) <= larger.of(premium)

  // The larger is rounded down by less than half a cent, so the smaller can't be rounded past it.
  prove 2 * premium * larger.left < (2 * larger.of(premium) + 1) * larger.whole
}

// The table and the heatmap are made from these amounts alone.
pub proof fn refund_leaves_the_reserve(policy: Policy, other: Policy, month: YearMonth) {
  require Policy { ..policy, cancelled: none } == Policy { ..other, cancelled: none }
  require policy.cancelled?.day == other.cancelled?.day
  claim policy.unearned(month) == other.unearned(month)
}
