// Totals for the whole file, for the analyst to check against her ledger.
import time { Date }
import ./earning { Cents, Policy, total_fits }

// The writing dates are none if there are no policies.
pub data Summary { policies: Int, cancelled: Int, premium: Cents, earliest: Date?, latest: Date? }

pub fn summarize(policies: [Policy]) -> Summary {
  proved require total_fits(policies)
  claim never panics

  // Each policy counts once, with its premium as written.
  claim result.policies == policies.size
    and result.cancelled == policies.count(policy => policy.cancelled is not none)
    and result.premium == policies.sum(policy => policy.premium)

  // Every policy was written between the two dates, and some policy was written on each.
  claim if result.earliest is some(first) and result.latest is some(last) {
    policies.all(policy => first <= policy.written <= last)
      and policies.any(policy => policy.written == first)
      and policies.any(policy => policy.written == last)
  } else {
    policies.is_empty()
  }

  Summary {
    policies: policies.size,
    cancelled: policies.count(policy => policy.cancelled is not none),
    premium: policies.sum(policy => policy.premium),
    earliest: policies.min_by(policy => policy.written)?.written,
    latest: policies.max_by(policy => policy.written)?.written,
  }
}
