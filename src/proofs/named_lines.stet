// Why the flow's answer accounts for as much tax as the lines' names allow.
part of matching

proof fn next_share_fits(shares: [Match], at: Int, lines: [Line], deductions: [Deduction]) {
  require 0 <= at < shares.size and is_sharing(shares, lines, deductions)

  spec share = shares[at]
  claim from_line(shares[..at], share.line) + share.amount <= lines[share.line].tax
  claim for_deduction(shares[..at], share.deduction) + share.amount
    <= deductions[share.deduction].amount
}

// ## The network

spec fn joins(edges: [Edge], from: Int, to: Int) -> Bool {
  any edge in edges { edge.from == from and edge.to == to }
}

// The edge leads from a deduction to the sink, from a line to a deduction that it names, or from
// the source to a line.
spec fn belongs(edge: Edge, lines: [Line], deductions: [Deduction]) -> Bool {
  source = deductions.size + lines.size
  if deductions.get(edge.from) is some(deduction) {
    edge.to == source + 1 and edge.capacity == deduction.amount
  } else if lines.get(edge.from - deductions.size) is some(line) {
    edge.capacity == line.tax
      and deductions.get(edge.to) is some(deduction)
      and is_named_in(line, deduction)
  } else {
    edge.from == source
      and lines.get(edge.to - deductions.size) is some(line)
      and edge.capacity == line.tax
  }
}

// No line has two edges from the source, and no deduction has two to the sink.
spec fn has_single_ends(edges: [Edge], source: Int) -> Bool {
  every j, later in edges {
    every i in 0..j {
      (edges[i].from != source and edges[i].to != source + 1)
        or edges[i].from != later.from
        or edges[i].to != later.to
    }
  }
}

// The network has all of the edges that the names allow, and no others. Some deductions may not
// reach the sink yet.
spec fn models(edges: [Edge], lines: [Line], deductions: [Deduction]) -> Bool {
  source = deductions.size + lines.size
  every edge in edges { belongs(edge, lines, deductions) }
    and has_single_ends(edges, source)
    and every at, line in lines {
      every position, deduction in deductions {
        not is_named_in(line, deduction)
          or (joins(edges, source, deductions.size + at)
            and joins(edges, deductions.size + at, position))
      }
    }
}

// These lines are connected to the source and to their deductions, and nothing else is yet.
spec fn has_lines(
  edges: [Edge],
  named: [NamedLine],
  lines: [Line],
  deductions: [Deduction],
) -> Bool {
  (first_line, source) = (deductions.size, deductions.size + lines.size)
  has_single_ends(edges, source)
    and every edge in edges {
      edge.from >= first_line
        and belongs(edge, lines, deductions)
        and (edge.from != source or any each in named { edge.to == first_line + each.line })
    }
    and every each in named {
      joins(edges, source, first_line + each.line)
        and every at in each.deductions { joins(edges, first_line + each.line, at) }
    }
}

// The new edges lead from a line's node to each of `targets`.
spec fn has_linked(
  before: [Edge],
  after: [Edge],
  node: Int,
  targets: [Int],
  capacity: Rupees,
) -> Bool {
  before.is_prefix_of(after)
    and every edge in after[before.size..] {
      edge.from == node and targets.has(edge.to) and edge.capacity == capacity
    }
    and every at in targets { joins(after, node, at) }
}

spec fn brings(edges: [Edge], supported: [Rupees], deductions: [Deduction]) -> Bool {
  supported.size == deductions.size and every at, tax in supported { surplus(edges, at) == tax }
}

// Each line passes on just what the source brings it.
spec fn is_level(edges: [Edge], lines: [Line], deductions: [Deduction]) -> Bool {
  every at in 0..lines.size { surplus(edges, deductions.size + at) == 0 }
}

// Each of the deductions of one kind has gained one edge, which takes its support to the sink.
spec fn has_connected(
  before: [Edge],
  after: [Edge],
  deductions: [Deduction],
  supported: [Rupees],
  sink: Int,
  is_unpaid: Bool,
) -> Bool {
  before.is_prefix_of(after)
    and every j in before.size..after.size {
      after[j].to == sink
        and deductions.get(after[j].from) is some(deduction)
        and after[j].capacity == deduction.amount
        and (deduction.source is :unpaid(_)) == is_unpaid
        and every i in before.size..j { after[i].from < after[j].from }
    }
    and every at, deduction in deductions {
      (deduction.source is :unpaid(_)) != is_unpaid or joins(after, at, sink)
    }
    and every node in 0..sink {
      is_new =
        deductions.get(node) is some(deduction) and (deduction.source is :unpaid(_)) == is_unpaid
      surplus(after, node)
        == surplus(before, node) - if is_new { supported.get(node) else 0 } else { Rupees(0) }
    }
}

spec fn shares_of(edges: [Edge], first_line: Int, source: Int) -> [Match] {
  require 0 <= first_line

  edges.filter(edge => first_line <= edge.from < source and edge.carried > 0).map(edge => Match {
    line: edge.from - first_line,
    deduction: edge.to,
    amount: edge.carried,
    basis: :named,
  })
}

// The network is complete, and each line and deduction passes on just what it's brought.
spec fn is_flow(edges: [Edge], lines: [Line], deductions: [Deduction]) -> Bool {
  source = deductions.size + lines.size
  models(edges, lines, deductions)
    and every edge in edges { 0 <= edge.carried <= edge.capacity }
    and every at in 0..deductions.size { joins(edges, at, source + 1) }
    and every node in 0..source { surplus(edges, node) == 0 }
}

// ## From the cut to the shares

// Each deduction that isn't near the sink is full, and each line that names one that is has been
// spent on such deductions alone.
proof fn cut_shows_fullest(
  edges: [Edge],
  distances: [Int],
  lines: [Line],
  deductions: [Deduction],
) {
  spec source = deductions.size + lines.size
  spec shares = shares_of(edges, deductions.size, source)

  require is_flow(edges, lines, deductions) and is_cut(edges, distances, source, source + 1)

  claim is_sharing(shares, lines, deductions) and is_fullest(shares, lines, deductions)

  prove every at, line in lines { from_line(shares, at) <= line.tax } by {
    line_passes_on(edges, at, lines, deductions)
  }

  prove every at, deduction in deductions {
    for_deduction(shares, at) <= deduction.amount
      and (is_near(distances, at) or for_deduction(shares, at) == deduction.amount)
  } by {
    deduction_passes_on(edges, at, lines, deductions)
  }

  prove every at, line in lines {
    not names_any_near(line, deductions, distances) or is_spent_near(shares, at, line, distances)
  } by {
    line_is_spent_near(edges, distances, at, lines, deductions)
  }

  prove every other: AnyShares {
    if is_sharing(other.shares, lines, deductions) {
      other.shares.sum(each => each.amount) <= shares.sum(each => each.amount)
    }
  } by {
    cut_is_fullest(
      other.shares,
      shares,
      List.filled_by(deductions.size, at => is_near(distances, at)),
      lines.size,
    )
  }
}

// A line has at most one edge from the source, so its shares come to what that edge carries.
proof fn line_passes_on(edges: [Edge], at: Int, lines: [Line], deductions: [Deduction]) {
  spec (node, source) = (deductions.size + at, deductions.size + lines.size)
  spec spent = from_line(shares_of(edges, deductions.size, source), at)

  require is_flow(edges, lines, deductions) and 0 <= at < lines.size

  claim spent == outflow(edges, node) and spent <= lines[at].tax
  claim every edge in edges { edge.to != node or edge.carried == spent }

  prove spent == outflow(edges, node)
  if edges.find_where(edge => edge.to == node) is some(only) {
    prove every i, edge in edges { i == only or edge.to != node }
    prove inflow(edges, node) == edges[only].carried
  }
}

// The same goes for a deduction and its edge to the sink.
proof fn deduction_passes_on(edges: [Edge], at: Int, lines: [Line], deductions: [Deduction]) {
  spec supported =
    for_deduction(shares_of(edges, deductions.size, deductions.size + lines.size), at)

  require is_flow(edges, lines, deductions) and 0 <= at < deductions.size

  claim every edge in edges { edge.from != at or edge.carried == supported }

  prove supported == inflow(edges, at)
  if edges.find_where(edge => edge.from == at) is some(only) {
    prove every i, edge in edges { i == only or edge.from != at }
  }
}

spec fn names_any_near(line: Line, deductions: [Deduction], distances: [Int]) -> Bool {
  any at, deduction in deductions { is_near(distances, at) and is_named_in(line, deduction) }
}

spec fn is_spent_near(shares: [Match], at: Int, line: Line, distances: [Int]) -> Bool {
  from_line(shares, at) == line.tax
    and every share in shares { share.line != at or is_near(distances, share.deduction) }
}

// Either the line is near the sink too, or its edge to that deduction is full.
proof fn line_is_spent_near(
  edges: [Edge],
  distances: [Int],
  at: Int,
  lines: [Line],
  deductions: [Deduction],
) {
  spec (node, source) = (deductions.size + at, deductions.size + lines.size)

  require is_flow(edges, lines, deductions) and is_cut(edges, distances, source, source + 1)
  require 0 <= at < lines.size and names_any_near(lines[at], deductions, distances)

  claim is_spent_near(shares_of(edges, deductions.size, source), at, lines[at], distances)

  line_passes_on(edges, at, lines, deductions)
  if not is_near(distances, node)
      and edges.find_where(edge => edge.from == node and is_near(distances, edge.to))
        is some(full) {
    prove edges[full].carried == lines[at].tax
  }
}

// ## What follows from that

// If a line and a deduction that it names both had something left, one more share would do better.
proof fn fullest_leaves_no_gap(tally: Tally, lines: [Line], deductions: [Deduction]) {
  require is_for(tally, lines, deductions) and are_named(tally.matches, lines, deductions)
  require is_fullest(tally.matches, lines, deductions)
  claim every at, line in lines {
    is_nameless(line) or is_exhausted(tally, at, line, deductions)
  }

  prove every line in 0..lines.size {
    every deduction in 0..deductions.size {
      if is_named_in(lines[line], deductions[deduction]) {
        tally.unmatched[line] == 0 or tally.unsupported[deduction] == 0
      }
    }
  } by {
    amount = min(tally.unmatched[line], tally.unsupported[deduction])
    more = tally.matches + [Match { line, deduction, amount, basis: :named }]
    prove is_sharing(more, lines, deductions)
    no_sharing_is_fuller(tally.matches, AnyShares { shares: more }, lines, deductions)
  }
}

proof fn no_sharing_is_fuller(
  shares: [Match],
  other: AnyShares,
  lines: [Line],
  deductions: [Deduction],
) {
  require is_fullest(shares, lines, deductions) and is_sharing(other.shares, lines, deductions)
  claim other.shares.sum(each => each.amount) <= shares.sum(each => each.amount)
}

proof fn fullest_covers(shares: [Match], other: [Match], lines: [Line], deductions: [Deduction]) {
  require is_sharing(shares, lines, deductions) and is_fullest(shares, lines, deductions)
  require covers_all_named(other, lines, deductions)
  claim covers_all_named(shares, lines, deductions)

  no_deduction_loses(shares, other, deductions.size)
}

spec fn for_first(shares: [Match], count: Int) -> Rupees {
  shares.sum(share => if 0 <= share.deduction < count { share.amount } else { Rupees(0) })
}

// If no deduction has more from `shares`, then they only add up to as much if none has less.
proof fn no_deduction_loses(shares: [Match], other: [Match], count: Int) {
  require count >= 0
    and every at in 0..count { for_deduction(shares, at) <= for_deduction(other, at) }
  claim for_first(shares, count) <= for_first(other, count)
  claim for_first(shares, count) < for_first(other, count)
    or every at in 0..count { for_deduction(shares, at) == for_deduction(other, at) }

  if count > 0 {
    no_deduction_loses(shares, other, count - 1)
    prove for_first(shares, count)
      == for_first(shares, count - 1) + for_deduction(shares, count - 1)
  }
}
