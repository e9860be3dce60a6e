pub fn month(text: Str) -> YearMonth { YearMonth.parse(text) else panic("not a month") }

fn date(text: Str) -> Date { Date.parse(text) else panic("not a date") }

pub fn policy(written: Str, term: Term, premium: Cents, method: Method) -> Policy {
  Policy { written: date(written), term, premium, method }
}

pub fn cancel(original: Policy, day: Str, refund: Cents? = none) -> Policy {
  Policy { ..original, cancelled: Frozen.of(Cancellation { day: date(day), refund }) }
}

// Drawn policies are written on one of these days, which span more than a year. Their terms are
// short enough for a test to go through every day of them.
pub type Day = Int where 0 <= it <= 400
pub type ShortTerm = Int where 1 <= it <= 40

// A policy of any premium that's written in 2027 or soon after, and a day to cancel it on.
pub data DrawnCover { day: Day, term: ShortTerm, method: Method, days_covered: u16 }

pub fn DrawnCover.written(self) -> Date {
  date("2027-01-01").plus_days(@day) else panic("in range")
}

pub fn DrawnCover.expiry(self) -> Date { @written().plus_months(@term) else panic("in range") }

// This may be any day from the writing date to the expiry date, both included.
pub fn DrawnCover.stopped(self) -> Date {
  days = @written().through(@expiry())
  days[@days_covered % days.size]
}

pub fn DrawnCover.policy(self, premium: Cents) -> Policy {
  Policy { written: @written(), term: @term, premium, method: @method }
}

test "daily earning counts the days of cover after the month's end" {
  annual = policy("2026-01-15", 12, 36_500, :daily)
  expect annual.unearned(month("2025-12")) is none
  expect annual.unearned(month("2026-01")) == 34_800
  expect annual.unearned(month("2026-02")) == 32_000
  expect annual.unearned(month("2026-12")) == 1_400
  expect annual.unearned(month("2027-01")) == 0
}

test "daily earning knows leap years and short months" {
  expect policy("2028-01-01", 12, 36_600, :daily).unearned(month("2028-02")) == 30_600
  expect policy("2026-01-31", 1, 2_800, :daily).unearned(month("2026-01")) == 2_700
  expect policy("2026-01-01", 1, 3_100, :daily).unearned(month("2026-01")) == 0
}

test "24ths earns half a month first and last, whatever the day" {
  annual = policy(each("2026-01-01", "2026-01-31"), 12, 2_400, :twenty_fourths)
  expect annual.unearned(month("2026-01")) == 2_300
  expect annual.unearned(month("2026-02")) == 2_100
  expect annual.unearned(month("2026-12")) == 100
  expect annual.unearned(month("2027-01")) == 0
}

test "the rule of 78 earns 12/78, then 11/78, whatever the day" {
  annual = policy(each("2026-01-01", "2026-01-31"), 12, 7_800, :rule_of_78)
  expect annual.unearned(month("2026-01")) == 6_600
  expect annual.unearned(month("2026-02")) == 5_500
  expect annual.unearned(month("2026-11")) == 100
  expect annual.unearned(month("2026-12")) == 0
}

test "half a cent rounds up" {
  expect policy("2026-01-01", 1, 5, :twenty_fourths).unearned(month("2026-01")) == 3
}

test "the largest premium and the longest term are exact" {
  largest = policy("2026-01-01", 12, Int.max_value(), :twenty_fourths)
  expect largest.unearned(month("2026-01")) == 8_839_064_868_652_493_482
  longest = policy("0000-01-31", 119_999, 239_998, :twenty_fourths)
  expect longest.unearned(month("9999-11")) == 1
}

test "nothing is held from the end of the month of cancellation, and nothing changes before it" {
  annual = policy("2026-01-15", 12, 36_500, each(Method.all))
  cancelled = cancel(annual, each("2026-03-01", "2026-03-31"))
  for valued in month("2025-12").through(month("2027-02")) {
    expect cancelled.unearned(valued)
      == if valued < month("2026-03") { annual.unearned(valued) } else { 0 }
  }
}

// What's returned on that day, having checked that nothing is returned in any month around it.
fn return_on(day: Str, original: Policy, refund: Cents? = none) -> Cents {
  cancelled = cancel(original, day, refund)
  own_month = date(day).year_month()
  for other in month("2025-12").through(month("2027-02")) {
    expect original.returned(other) == 0
    expect other == own_month or cancelled.returned(other) == 0
  }

  cancelled.returned(own_month)
}

test "daily earning returns the days from the cancellation to the expiry" {
  annual = policy("2026-01-15", 12, 36_500, :daily)
  expect return_on("2026-01-16", annual) == 36_400
  expect return_on("2026-03-10", annual) == 31_100
  expect return_on("2027-01-14", annual) == 100
  expect return_on("2026-02-27", policy("2026-01-31", 1, 2_800, :daily)) == 100
}

test "24ths returns whole months, whatever the day" {
  annual = policy("2026-01-15", 12, 2_400, :twenty_fourths)
  expect return_on("2026-01-31", annual) == 2_400
  expect return_on(each("2026-04-01", "2026-04-30"), annual) == 1_800
  expect return_on("2027-01-01", annual) == 0
}

test "the rule of 78 earns the month of cancellation whole" {
  annual = policy("2026-01-15", 12, 7_800, :rule_of_78)
  expect return_on("2026-01-16", annual) == 6_600
  expect return_on(each("2026-02-01", "2026-02-28"), annual) == 5_500
  expect return_on(each("2026-12-01", "2027-01-01"), annual) == 0
}

test "all is returned on the writing date, and nothing on the expiry date" {
  premium = each(0, 7_801, Int.max_value())
  annual = policy("2026-01-15", 12, premium, each(Method.all))
  expect return_on("2026-01-15", annual) == premium
  expect return_on("2027-01-15", annual) == 0
}

test "half a cent of a return rounds up" {
  expect return_on("2026-02-10", policy("2026-01-10", 2, 101, :twenty_fourths)) == 51
}

test "a refund that's given is the return, under every method and on the writing date too" {
  annual = policy("2026-01-15", 12, 36_500, each(Method.all))
  paid = each(0, 1, 25_000)
  expect return_on(each("2026-01-15", "2026-01-16", "2026-03-31"), annual, paid) == paid
}

test "a refund may be more than the method's share" {
  expect return_on("2026-01-31", policy("2026-01-15", 12, 7_800, :rule_of_78), 7_800) == 7_800
  expect return_on("2027-01-15", policy("2026-01-15", 12, 36_500, :daily), 1_400) == 1_400
  expect return_on("2027-01-15", policy("2026-01-15", 12, 36_500, :daily), 36_500) == 36_500
}

// From the start of 2098, these reach past 2100, which isn't a leap year.
type DayOffset = Int where 0 <= it <= 1500
type MonthOffset = Int where 0 <= it <= 45

// Lists each day, half month or month of cover, as the month that earns it and its weight.
fn schedule(subject: Policy) -> List<(YearMonth, Int)> {
  first = subject.written.year_month()
  var periods = List<(YearMonth, Int)>()
  match subject.method {
    :daily => {
      expiry = subject.written.plus_months(subject.term) else panic("in range")
      for day in subject.written.through(expiry) {
        if day != expiry { periods.push((day.year_month(), 1)) }
      }
    }
    :twenty_fourths => for half in 1..=2 * subject.term {
      periods.push((first.plus_months(half / 2) else panic("in range"), 1))
    }
    :rule_of_78 => for index in 0..subject.term {
      periods.push((first.plus_months(index) else panic("in range"), subject.term - index))
    }
  }

  periods
}

test "matches a schedule that's written out in full" (
  days: DayOffset,
  term: ShortTerm,
  premium: u32,
  method: Method,
  age: MonthOffset,
) {
  written = month("2098-01").first_day().plus_days(days) else panic("in range")
  valued = written.year_month().plus_months(age) else panic("in range")
  subject = Policy { written, term, premium, method }
  periods = schedule(subject)
  whole = periods.sum(((_, weight)) => weight)
  left = periods.sum(((earned_in, weight)) => if earned_in > valued { weight } else { 0 })
  expect subject.unearned(valued) == (2 * Int(premium) * left + whole) / (2 * whole)
}
