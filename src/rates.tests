fn day(text: Str) -> Day { Date.parse(text) else panic("a test's date is well formed") }

test "the rate in force is the customer's own, or else the latest to have started" {
  var rates: List<Terms> = [
    Terms { section: "194J", percent: 7.5, starts_on: day("2026-10-01") },
    Terms { section: "194J", percent: 10, starts_on: day("2026-04-01") },
    Terms { section: "194C", percent: 2, starts_on: day("2020-04-01") },
    Terms {
      section: "194J",
      percent: 1,
      starts_on: day("2026-09-01"),
      ends_on: day("2026-10-31"),
      customer_id: 7,
    },
  ]

  if each(false, true) { rates.reverse() }
  expect in_force(rates, "194J", day("2026-03-31")) is none
  expect in_force(rates, "194J", day("2026-04-01")) == 10
  expect in_force(rates, "194J", day("2026-10-31")) == 1
  expect in_force(rates, "194J", day("2026-11-01")) == 7.5
  expect in_force(rates, "194H", day("2026-11-01")) is none
}
