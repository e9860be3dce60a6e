// Totals for the whole file, for the analyst to check against her ledger.
import time { Date }
import ./earning { Cents, Policy, total_fits }

pub data Span { earliest: Date, latest: Date }

// There's no span of writing dates if there are no policies.
pub data Summary { policies: Int, cancelled: Int, premium: Cents, written: Span? }

pub fn summarize(policies: [Policy]) -> Summary {
  proved require total_fits(policies)
  claim never panics

  // Each policy counts once, with its premium as written.
  claim result.policies == policies.size
    and result.cancelled == policies.count(policy => policy.cancelled is not none)
    and result.premium == policies.sum(policy => policy.premium)

  // Every policy was written between the two dates, and some policy was written on each.
  claim if result.written is some(span) {
    policies.all(policy => span.earliest <= policy.written <= span.latest)
      and policies.any(policy => policy.written == span.earliest)
      and policies.any(policy => policy.written == span.latest)
  } else {
    policies.is_empty()
  }

  Summary {
    policies: policies.size,
    cancelled: policies.count(policy => policy.cancelled is not none),
    premium: policies.sum(policy => policy.premium),
    written: writing_dates(policies),
  }
}

fn writing_dates(policies: [Policy]) -> Span? {
  first = try policies.min_by(policy => policy.written)
  last = try policies.max_by(policy => policy.written)
  Span { earliest: first.written, latest: last.written }
}
