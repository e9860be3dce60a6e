written,term_months,premium_cents,method,cancelled
2026-01-15,12,36500,daily,2026-03-10
2026-01-31,12,240000,24ths,2026-04-02
2026-02-10,12,7800,rule of 78,2026-03-05
2026-02-01,12,73000,daily,
