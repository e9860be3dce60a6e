expect money(0) == "0.00"
expect money(5) == "0.05"
expect money(123_456_789) == "1,234,567.89"
expect money(Int.max_value()) == "92,233,720,368,547,758.07"
expect money(-5) == "-0.05"
expect money(-25_000) == "-250.00"
expect money(-250_000) == "-2,500.00"
expect money(-Int.max_value()) == "-92,233,720,368,547,758.07"

test "a printed amount keeps every cent" (amount: Int) {
  expect money(amount).replace(",", "").replace(".", "").to_int() == amount
}
