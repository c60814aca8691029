// Decides which of a customer's deductions each line of their statements supports. This file has
// the entry point and its claims, and each kind of line has a part of its own.
part match_inputs, match_terms, timing, spending
part named_lines, first_choice, named_order, dated_lines, plain_lines
part proofs/cuts, proofs/dated_lines, proofs/matching, proofs/named_lines

import json { Json }
import time { DayNumber }
import ./flow { Edge, Network, inflow, is_cut, is_near, outflow, surplus }
import ./lumps
import ./reach { Reach, is_reached }
import ./tally { Basis, Match, Tally, for_deduction, from_line, not_dated, only_dated, only_named }
import ./values { Amount, Rupees }

// Where nothing else decides, deductions are supported in the order given, so put the oldest first.
pub fn match_up(lines: [Line], deductions: [Deduction]) -> Tally {
  claim result.reported == lines.map(line => line.tax)
  claim result.withheld == deductions.map(deduction => deduction.amount)

  // No line supports more than it reports, and no deduction is supported for more than it is.
  claim every at, line in lines { from_line(result.matches, at) <= line.tax }
  claim every at, deduction in deductions { for_deduction(result.matches, at) <= deduction.amount }

  // A line with names supports only what they allow, a dated line only what's within its reach, and
  // a plain line nothing that's ahead of it.
  claim every each in result.matches {
    (may_support(lines[each.line], deductions[each.deduction])
        or is_named_in(lines[each.line], deductions[each.deduction], each.part))
      and (each.basis == :named) != is_nameless(lines[each.line])
      and (each.basis == :dated) == is_dated(lines[each.line])
  }

  // Lines that reach an advance by an invoice's name support only that invoice's part, and only
  // once.
  claim is_sharing(only_named(result.matches), lines, deductions)

  // Lines with names together account for as much tax as their names allow.
  claim is_fullest(only_named(result.matches), lines, deductions)

  // So if they can be shared out to cover all that they name, nobody is chased for any of it.
  claim if any other: List<Match> { covers_all_named(other, lines, deductions) } {
    covers_all_named(only_named(result.matches), lines, deductions)
  }

  // Of what other lines leave, dated lines together account for as much tax as their reach allows.
  claim has_fullest_dated(result.matches, lines, deductions)

  // A line has tax left over only if there's nothing more that it may support.
  claim every at, line in lines { is_exhausted(result, at, line, deductions) }
  claim every at, line in lines { has_exhausted_parts(result, at, line, deductions) }

  // A plain line waits only once its quarter's own deductions are supported, unless it's
  // exactly the tax that it waits for.
  claim every each in result.matches {
    spec (line, deduction) = (lines[each.line], deductions[each.deduction])
    not is_plain(line)
      or deduction.received_in is not none
      or deduction.amount == line.tax
      or is_quarter_supported(result, line.quarter, deductions)
  }

  var tally = match_named(lines, deductions)
  proof fullest_leaves_no_gap(tally, lines, deductions)
  prove every other: List<Match> {
    if covers_all_named(other, lines, deductions) {
      covers_all_named(tally.matches, lines, deductions)
    }
  } by {
    fullest_covers(tally.matches, other, lines, deductions)
  }

  spec named = tally
  reach = reach_of(lines, deductions)
  match_nameless(edit tally, lines, deductions, reach)
  proof named_stay(named, tally, lines, deductions)

  spec chosen = tally
  make_room_for_dated(edit tally, lines, deductions, reach)
  proof others_stay(chosen, tally, lines, deductions)
  prove only_named(tally.matches) == only_named(named.matches)
  prove every at, line in lines {
    is_nameless(line) or tally.unmatched[at] <= named.unmatched[at]
  }

  prove every at, left in tally.unsupported { left <= named.unsupported[at] }
  tally
}

fn match_nameless(edit tally: Tally, lines: [Line], deductions: [Deduction], reach: Reach) {
  proved require is_for(tally, lines, deductions) and lists_reach(reach, lines, deductions)
  claim tally.follows(old tally)
  claim are_inferred(tally.added_since(old tally), lines, deductions)
  claim every at, line in lines {
    not is_plain(line) or is_exhausted(tally, at, line, deductions)
  }

  claim every each in tally.added_since(old tally) {
    each.basis == :dated or may_wait(tally, each, lines[each.line].quarter, deductions)
  }

  var by_quarter = Map<Int, List<Int>>()
  for at, line in lines {
    invariant groups_nameless(by_quarter, lines[..at])

    if not line.has_names() { by_quarter.get_or_insert(line.quarter, []).push(at) }
  }

  quarters = by_quarter.keys().sorted()
  for done, quarter in quarters {
    invariant every at, line in lines {
      not is_plain(line)
        or not quarters[..done].has(line.quarter)
        or is_exhausted(tally, at, line, deductions)
    }

    invariant every each in tally.added_since(old tally) {
      each.basis == :dated or may_wait(tally, each, lines[each.line].quarter, deductions)
    }

    group = by_quarter[quarter]
    match_dated(edit tally, dated_earliest_first(group, lines), lines, deductions, reach)
    match_plain(edit tally, group.filter(at => lines[at].dated is none), quarter, deductions)
  }
}
