// Terms and lemmas that only the proofs of matching use.
part of matching

// The tally began with these lines and deductions.
spec fn is_for(tally: Tally, lines: [Line], deductions: [Deduction]) -> Bool {
  tally.reported == lines.map(line => line.tax)
    and tally.withheld == deductions.map(deduction => deduction.amount)
}

spec fn is_allowed(found: Match, lines: [Line], deductions: [Deduction]) -> Bool {
  0 <= found.line < lines.size
    and 0 <= found.deduction < deductions.size
    and (may_support(lines[found.line], deductions[found.deduction])
      or is_named_in(lines[found.line], deductions[found.deduction], found.part))
}

spec fn are_allowed(matches: [Match], lines: [Line], deductions: [Deduction]) -> Bool {
  every each in matches {
    is_allowed(each, lines, deductions)
      and (each.basis == :named) != is_nameless(lines[each.line])
      and (each.basis == :dated) == is_dated(lines[each.line])
  }
}

spec fn are_named(matches: [Match], lines: [Line], deductions: [Deduction]) -> Bool {
  every each in matches {
    is_allowed(each, lines, deductions)
      and not is_nameless(lines[each.line])
      and each.basis == :named
  }
}

spec fn are_inferred(matches: [Match], lines: [Line], deductions: [Deduction]) -> Bool {
  every each in matches {
    is_allowed(each, lines, deductions)
      and is_nameless(lines[each.line])
      and each.basis != :named
      and (each.basis == :dated) == is_dated(lines[each.line])
  }
}

proof fn named_stay(before: Tally, after: Tally, lines: [Line], deductions: [Deduction]) {
  require after.follows(before) and are_named(before.matches, lines, deductions)
  require are_inferred(after.added_since(before), lines, deductions)
  claim only_named(after.matches) == before.matches
  claim only_named(before.matches) == before.matches

  prove after.matches == before.matches + after.added_since(before)
}

// Each line that names nothing is listed under its quarter, and no other line is listed.
spec fn groups_nameless(by_quarter: Map<Int, List<Int>>, lines: [Line]) -> Bool {
  every quarter, group in by_quarter {
    every at in group {
      0 <= at < lines.size and is_nameless(lines[at]) and lines[at].quarter == quarter
    }
  }
    and every at, line in lines {
      not is_nameless(line) or (by_quarter.get(line.quarter) is some(group) and group.has(at))
    }
}

// ## Spending lines

// Each new match is from this line, for one of the candidates.
spec fn has_added(before: Tally, after: Tally, line: Int, candidates: [Int], basis: Basis) -> Bool {
  after.follows(before) and every each in after.added_since(before) {
    each.line == line and candidates.has(each.deduction) and each.basis == basis
  }
}

spec fn is_by_amount(found: Match) -> Bool { found.basis != :named and found.basis != :dated }

// Each new match is from one of these lines, for one of the candidates, and rests on amounts alone.
spec fn has_inferred(before: Tally, after: Tally, lines: [Int], candidates: [Int]) -> Bool {
  after.follows(before) and every each in after.added_since(before) {
    lines.has(each.line) and candidates.has(each.deduction) and is_by_amount(each)
  }
}

spec fn is_spent(tally: Tally, line: Int, candidates: [Int]) -> Bool {
  tally.unmatched.get(line) == some(Rupees(0))
    or every at in candidates { tally.unsupported.get(at) == some(Rupees(0)) }
}

// The match is for tax that has been withheld, or else its line may wait.
spec fn may_wait(tally: Tally, found: Match, quarter: Int, deductions: [Deduction]) -> Bool {
  deductions[found.deduction].received_in is not none
    or tally.withheld[found.deduction] == tally.reported[found.line]
    or is_quarter_supported(tally, quarter, deductions)
}

// Until all that's on time is supported, each new match is for what's `paid` or for its line's very
// amount.
spec fn puts_on_time_first(before: Tally, after: Tally, on_time: [Int], paid: [Int]) -> Bool {
  (every at in on_time { after.unsupported.get(at) == some(Rupees(0)) })
    or every each in after.added_since(before) {
      paid.has(each.deduction) or after.withheld[each.deduction] == after.reported[each.line]
    }
}

// ## Finding what a line names

spec fn describes(portion: Portion, deduction: Deduction) -> Bool {
  if portion.part is some(at) {
    return parts_of(deduction).get(at) is some(part)
      and portion.naming == :by_invoice
      and portion.name == part.invoice
      and portion.amount == part.tax
  }

  portion.amount == deduction.amount and match deduction.source {
    :invoice(invoice) => portion.naming == :by_invoice and portion.name == invoice
    :advance(reference, _) => portion.naming == :by_advance and portion.name == reference
  }
}

spec fn has_portion(portions: [Portion], deduction: Int, part: Int?) -> Bool {
  any portion in portions { portion.deduction == deduction and portion.part == part }
}

// Each deduction, and each part of one, is here once.
spec fn lists_portions(portions: [Portion], deductions: [Deduction]) -> Bool {
  every portion in portions {
    deductions.get(portion.deduction) is some(deduction) and describes(portion, deduction)
  }
    and every at, deduction in deductions {
      has_portion(portions, at, none)
        and every part in 0..parts_of(deduction).size { has_portion(portions, at, part) }
    }
    and every j, later in portions {
      every i in 0..j {
        portions[i].deduction != later.deduction or portions[i].part != later.part
      }
    }
}

spec fn names(line: Line, portion: Portion) -> Bool {
  if portion.naming == :by_advance {
    line.advances.has(portion.name)
  } else {
    line.invoices.has(portion.name)
  }
}

// Each line with names is here once, with just the portions that it names.
spec fn lists_names(named: [NamedLine], lines: [Line], portions: [Portion]) -> Bool {
  every each in named {
    0 <= each.line < lines.size
      and not is_nameless(lines[each.line])
      and every at in each.portions {
        0 <= at < portions.size and names(lines[each.line], portions[at])
      }
      and every at, portion in portions {
        not names(lines[each.line], portion) or each.portions.has(at)
      }
  }
    and every at, line in lines {
      is_nameless(line) or any each in named { each.line == at }
    }
    and every j in 0..named.size {
      every i in 0..j { named[i].line != named[j].line }
    }
}

spec fn Index.covers(self, portions: [Portion]) -> Bool {
  every name: Text {
    every at: Int {
      is_filed(@of_invoice, name, at)
          == (portions.get(at) is some(portion)
            and portion.naming == :by_invoice
            and portion.name == name)
        and is_filed(@of_advance, name, at)
          == (portions.get(at) is some(portion)
            and portion.naming == :by_advance
            and portion.name == name)
    }
  }
}

spec fn is_filed(index: Map<Text, List<Int>>, name: Text, at: Int) -> Bool {
  index.get(name) is some(positions) and positions.has(at)
}
