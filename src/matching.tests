import ./values { Rupees }

fn paid(invoice: Str, amount: Amount, first: Int = 1, last: Int = 1) -> Deduction {
  Deduction { source: :payment(invoice), amount, first, last }
}

fn unpaid(invoice: Str, amount: Amount, first: Int) -> Deduction {
  Deduction { source: :unpaid(invoice), amount, first, last: none }
}

fn line(quarter: Int, tax: Amount, invoices: List<Text> = []) -> Line {
  Line { quarter, tax, invoices }
}

fn unsupported(lines: [Line], deductions: [Deduction]) -> List<Rupees> {
  match_up(lines, deductions).unsupported
}

test "one line supports several deductions, and several lines one" {
  expect unsupported([line(1, 250)], [paid("A", 100), paid("B", 200)]) == [0, 50]
  expect unsupported([line(1, 30), line(1, 70)], [paid("A", 100)]) == [0]
  expect match_up([line(1, 130)], [paid("A", 100)]).unmatched == [30]
  expect unsupported([], [paid("A", 100)]) == [100]
}

test "a deduction is reported from its invoice's quarter on, and never before" {
  deduction = paid("A", 100, first: 2, last: 3)
  expect unsupported([line(each(2, 3, 4, 9), 100)], [deduction]) == [0]
  expect unsupported([line(1, 100)], [deduction]) == [100]
}

test "the next quarter's report doesn't hide a deduction that was left out" {
  next = each(paid("B", 100, first: 2, last: 2), unpaid("B", 100, first: 2))
  expect unsupported([line(2, 100)], [paid("A", 100), next]) == [100, 0]
  expect unsupported([line(2, 200)], [paid("A", 100), next]) == [0, 0]
}

test "a line with names supports only those, whatever its quarter" {
  deductions = [paid("A", 100), paid("B", 100, first: 3, last: 3)]
  expect unsupported([line(1, 500, ["B"])], deductions) == [100, 0]
  expect unsupported([line(1, 500, ["Z"])], deductions) == [100, 100]
  expect unsupported([line(1, 100), line(2, 100, ["A"])], [paid("A", 100), paid("B", 100)])
    == [0, 0]
}

test "a line that has a choice leaves the others theirs" {
  deductions = [paid("A", 100), paid("B", 100), paid("C", 100)]
  rival = each(line(1, 100, ["A"]), line(1, 200, ["A", "C"]))
  expect match_up([line(1, 100, ["A", "B"]), rival], deductions).unmatched == [0, 0]
}

test "a line that names an invoice supports the instalment of its own quarter" {
  instalments = [paid("A", 50), paid("A", 50, last: 2)]
  expect unsupported([line(2, 50, ["A"])], instalments) == [50, 0]
}

test "an advance is supported by its own name, or last of all by its invoice's" {
  advance = Deduction { source: :advance("ADV", ["A"]), amount: 50, first: 1, last: 1 }
  deductions = [advance, paid("A", 50, first: 2, last: 2)]
  expect unsupported([Line { quarter: 2, tax: 50, advances: ["ADV"] }], deductions) == [0, 50]
  expect unsupported([line(2, 50, ["A"])], deductions) == [50, 0]
  expect unsupported([line(2, 100, ["A"])], deductions) == [0, 0]
}

test "a lump shows which of its invoices was left out" {
  deductions = [paid("A", 100), paid("B", 200), paid("C", 400)]
  names: List<Text> = if each(false, true) { ["A", "B", "C"] } else { [] }
  expect unsupported([line(1, 500, names)], deductions) == [0, 200, 0]
  expect unsupported([line(1, 200, names)], deductions) == [100, 0, 400]
}

test "a line that fits nothing doesn't take what another fits exactly" {
  deductions = [paid("A", 100), paid("B", 200)]
  expect unsupported([line(1, 150), line(1, 100)], deductions) == [0, 50]
}

test "a lump may hold a late report, and tax on an invoice that's still unpaid" {
  (late, own, ahead) =
    (paid("A", 70), paid("B", 100, first: 2, last: 2), unpaid("C", 400, first: 2))
  expect unsupported([line(2, 170)], [late, own, ahead]) == [0, 0, 400]
  expect unsupported([line(2, 400)], [late, own, ahead]) == [70, 100, 0]
}

type Position = Int where 1 <= it <= 4
data Drawn { quarter: Position, rupees: u8 }

// Without names, a line can support whatever was deducted by its quarter. So the most that can be
// supported is found by carrying the unsupported total from each quarter to the next.
test "as much is supported as could be" (reported: List<Drawn>, withheld: List<Drawn>) {
  var carried = 0
  for quarter in 1..=4 {
    carried += withheld.filter(each => each.quarter == quarter).sum(each => Int(each.rupees))
    carried -= min(
      carried,
      reported.filter(each => each.quarter == quarter).sum(each => Int(each.rupees)),
    )
  }

  lines = reported.map(each => line(each.quarter, Rupees(each.rupees)))
  deductions = withheld.map(each => paid("A", Rupees(each.rupees), each.quarter, each.quarter + 1))
  tally = match_up(lines, deductions)
  expect tally.unsupported.sum() == Rupees(carried)
  expect tally.matches.all(each => lines[each.line].quarter >= deductions[each.deduction].first)
}
