import ./harness { hire }
import ./main { with_server }

with harness

fn day(text: Str) -> Day { Date.parse(text) else panic("a test's date is well formed") }

test "the rate in force is the customer's own, or else the latest to have started" {
  var rates: List<Terms> = [
    Terms { section: "194J", percent: 7.5, starts_on: day("2026-10-01") },
    Terms { section: "194J", percent: 10, starts_on: day("2026-04-01") },
    Terms { section: "194C", percent: 2, starts_on: day("2020-04-01") },
    Terms {
      section: "194J",
      percent: 1,
      starts_on: day("2026-09-01"),
      ends_on: day("2026-10-31"),
      customer_id: 7,
    },
  ]

  if each(false, true) { rates.reverse() }
  expect in_force(rates, "194J", day("2026-03-31")) is none
  expect in_force(rates, "194J", day("2026-04-01")) == 10
  expect in_force(rates, "194J", day("2026-10-31")) == 1
  expect in_force(rates, "194J", day("2026-11-01")) == 7.5
  expect in_force(rates, "194H", day("2026-11-01")) is none
}

test "accountants keep the table of rates, with one rate for a section from each day" {
  with_server(() => {
    (asha, chitra) = (hire("asha", "accountant").client, hire("chitra", "controller").client)
    rate = `{"section":"194J","percent":10,"starts_on":"2020-04-01"}`
    expect chitra.post("/rates", rate).status() == 403
    id = asha.post("/rates", rate).int_at("id")
    expect asha.post("/rates", rate).status() == 409
    expect asha.post("/rates", rate.replace(":10", ":101")).status() == 400
    expect asha.post("/rates", rate.replace(`}`, `,"ends_on":"2020-03-31"}`)).status() == 400
    expect asha.post("/rates", rate.replace(`}`, `,"customer_id":9}`)).status() == 400

    expect chitra.get("/rates").json_at("items.0.percent") == "10.0000"
    expect hire("meera", "manager").client.get("/rates").status() == 403
    expect asha.delete("/rates/{id}").status() == 204
    expect chitra.get("/rates").int_at("items.size") == 0
  })
}
