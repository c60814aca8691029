// Counts how much of each statement line supports each deduction. Every match goes through a Tally,
// so however they're chosen, no rupee counts twice.
import json { Json }
import sql { Row }
import ./values { Amount, Rupees }

// Why a line was matched to a deduction.
pub type Basis = named | exact | oldest_first
pub Basis is Json
pub Basis is Row

// `line` and `deduction` are positions in the lists that the Tally began with.
pub data Match { line: Int, deduction: Int, amount: Rupees, basis: Basis }

pub type Tally {
  pub readonly unmatched: List<Rupees>,    // of each line
  pub readonly unsupported: List<Rupees>,  // of each deduction
  pub readonly matches: List<Match>,
}

pub fn Tally.new(reported: [Amount], withheld: [Amount]) -> Tally {
  Tally {
    unmatched: reported.map(tax => Rupees(tax)),
    unsupported: withheld.map(tax => Rupees(tax)),
    matches: [],
  }
}

// Has the line support as much of the deduction as it can.
pub fn Tally.support(edit self, line: Int, deduction: Int, basis: Basis) {
  amount = min(@unmatched[line], @unsupported[deduction])
  if amount <= 0 { return }
  @unmatched[line] -= amount
  @unsupported[deduction] -= amount
  @matches.push(Match { line, deduction, amount, basis })
}
