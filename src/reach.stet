// Which deductions each dated line reaches, and how lines make room for each other among those.
part proofs/reach

import ./tally { Match, Tally }
import ./values { Rupees }

// Thousands of lines can each reach thousands of deductions, which is too many pairs to list. So
// lines with the same reach form a group, and its deductions are listed once, nearest first.
pub data Reach { group_of: List<Int>, deductions: List<List<Int>> }

pub fn Reach.of(self, line: Int) -> [Int] { @deductions[@group_of[line]] }

pub spec fn Reach.allows(self, line: Int, deduction: Int) -> Bool {
  @group_of.get(line) is some(group)
    and @deductions.get(group) is some(listed)
    and listed.has(deduction)
}

pub spec fn Reach.allows_dated(self, matches: [Match]) -> Bool {
  every each in matches { each.basis != :dated or @allows(each.line, each.deduction) }
}

// ## Making room
// A line with tax to spare takes over another's match, which leaves that line with tax to spare,
// and so on until one reaches a deduction with room. This is Dinic's algorithm, as in flow.stet,
// whose Network would need an edge for every pair of a line and a deduction.

// Only changes dated matches, and only to support more of the deductions that `may_gain`. `lines`
// are the dated ones, in the order in which they should gain. Returns the last distances to the
// deductions, which show a proof that they can't gain any more.
pub fn Reach.make_room(
  self,
  edit tally: Tally,
  lines: [Int],
  may_gain: [Bool],
) -> ProofOnly<List<Int>> {
  proved require @allows_dated(tally.matches) and may_gain.size == tally.withheld.size
  claim tally.rearranges(old tally) and @allows_dated(tally.matches)
  claim @is_closed(tally, lines, result)
  claim every at, left in tally.unsupported {
    not is_reached(result, at) or not may_gain[at] or left == 0
  }

  loop {
    survey = @survey(tally, lines)
    goal = survey.shortest_way(tally, may_gain) else return proof_only(survey.to_deduction)
    var search = Search.new(survey, goal)
    for line in lines {
      while tally.unmatched[line] > 0 {
        @move_along(edit tally, search.find_way(self, tally, line, may_gain) else break)
      }
    }

    tally.merge_dated()
  }
}

const out_of_reach = -1

// A distance is how many matches have to be taken over to get there from a line with tax to spare.
data Survey {
  to_group: List<Int>,
  to_deduction: List<Int>,
  matches_for: List<List<Int>>,  // the positions of each deduction's dated matches
}

fn Reach.survey(self, tally: Tally, lines: [Int]) -> Survey {
  claim are_dated_for(result.matches_for, tally.matches)
  claim result.to_deduction.size == tally.withheld.size
  claim @is_closed(tally, lines, result.to_deduction)

  matches_for = dated_matches_for(tally)
  var to_group = List.filled(@deductions.size, out_of_reach)
  var to_deduction = List.filled(matches_for.size, out_of_reach)
  var waiting = Deque<Int>()
  for done, line in lines {
    invariant @has_spare_lines(tally, lines[..done], to_group)

    group = @group_of[line]
    if tally.unmatched[line] > 0 and to_group[group] == out_of_reach {
      to_group[group] = 0
      waiting.push_back(group)
    }
  }

  while waiting.pop_front() is some(group) {
    invariant @has_spare_lines(tally, lines, to_group)
    invariant every each in waiting.items() { is_reached(to_group, each) }
    invariant every each, listed in @deductions {
      not is_reached(to_group, each)
        or waiting.items().has(each)
        or are_reached(to_deduction, listed)
    }

    invariant @has_holders(tally.matches, to_deduction, to_group)

    spec (earlier, queued, known) = (to_group, waiting.items(), to_deduction)
    for done, deduction in @deductions[group] {
      invariant has_queued(earlier, queued, to_group, waiting.items())
      invariant has_grown(known, to_deduction)
        and are_reached(to_deduction, @deductions[group][..done])

      if to_deduction[deduction] != out_of_reach { continue }
      to_deduction[deduction] = to_group[group]
      spec before = to_group
      for seen, at in matches_for[deduction] {
        invariant are_distances(to_group, @deductions.size) and has_grown(before, to_group)
        invariant has_queued(earlier, queued, to_group, waiting.items())
        invariant every each in matches_for[deduction][..seen] {
          @is_in(to_group, tally.matches[each].line)
        }

        next = @group_of[tally.matches[at].line]
        if to_group[next] == out_of_reach {
          to_group[next] = to_group[group] + 1
          waiting.push_back(next)
        }
      }
    }
  }

  Survey { to_group, to_deduction, matches_for }
}

fn dated_matches_for(tally: Tally) -> List<List<Int>> {
  claim result.size == tally.withheld.size and are_dated_for(result, tally.matches)
  claim every at, each in tally.matches { each.basis != :dated or result[each.deduction].has(at) }

  var matches_for = List.filled(tally.withheld.size, List<Int>())
  for at, each in tally.matches {
    if each.basis == :dated { matches_for[each.deduction].push(at) }
  }

  matches_for
}

fn has_room(tally: Tally, deduction: Int, may_gain: [Bool]) -> Bool {
  may_gain[deduction] and tally.unsupported[deduction] > 0
}

fn Survey.shortest_way(self, tally: Tally, may_gain: [Bool]) -> Int? {
  List
    .filled_by(@to_deduction.size, at => at)
    .filter(at => @to_deduction[at] != out_of_reach and has_room(tally, at, may_gain))
    .map(at => @to_deduction[at])
    .min()
}

// Each step's line takes over the match at `at`, and then the last line supports the deduction.
data Way { steps: List<Step>, last_line: Int, deduction: Int }
data Step { line: Int, at: Int }

// Finds the ways of `goal` steps. It counts how many of each group's deductions, and of each
// deduction's matches, have been ruled out, so that none is tried twice.
data Search { survey: Survey, goal: Int, of_group: List<Int>, of_deduction: List<Int> }

fn Search.new(take survey: Survey, goal: Int) -> Search {
  (groups, deductions) = (survey.to_group.size, survey.to_deduction.size)
  Search {
    survey,
    goal,
    of_group: List.filled(groups, 0),
    of_deduction: List.filled(deductions, 0),
  }
}

// A way can pass through every group, so this doesn't recurse.
fn Search.find_way(edit self, reach: Reach, tally: Tally, first: Int, may_gain: [Bool]) -> Way? {
  proved require are_dated_for(@survey.matches_for, tally.matches)
  claim @survey == old @survey
  claim if result is some(way) {
    reach.allows_steps(way.steps, tally.matches) and reach.allows(way.last_line, way.deduction)
  }

  var steps = List<Step>(), line = first
  loop {
    invariant @survey == old @survey and reach.allows_steps(steps, tally.matches)

    group = reach.group_of[line]
    deduction = reach.deductions[group].get(@of_group[group]) else {
      dead_end = try steps.pop()
      @of_deduction[tally.matches[dead_end.at].deduction] += 1
      line = dead_end.line
      continue
    }

    is_onward = @survey.to_deduction[deduction] == steps.size
    if is_onward and steps.size == @goal and has_room(tally, deduction, may_gain) {
      return Way { steps, last_line: line, deduction }
    } else if is_onward
        and steps.size < @goal
        and @survey.matches_for[deduction].get(@of_deduction[deduction]) is some(at) {
      next = tally.matches[at].line
      if @survey.to_group[reach.group_of[next]] == steps.size + 1 {
        steps.push(Step { line, at })
        line = next
      } else {
        @of_deduction[deduction] += 1
      }
    } else {
      @of_group[group] += 1
    }
  }
}

fn Reach.move_along(self, edit tally: Tally, way: Way) {
  proved require @allows_dated(tally.matches)
  proved require @allows_steps(way.steps, tally.matches) and @allows(way.last_line, way.deduction)
  claim tally.rearranges(old tally) and @allows_dated(tally.matches)
  claim keeps_places(old tally.matches, tally.matches)

  first = way.steps.first()?.line else way.last_line
  var amount = min(tally.unmatched[first], tally.unsupported[way.deduction])
  for step in way.steps { amount = min(amount, tally.matches[step.at].amount) }

  for step in way.steps { tally.take_over(step.line, step.at, amount) }
  tally.support_up_to(way.last_line, way.deduction, amount, :dated)
}
