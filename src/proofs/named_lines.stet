// Why the flow's answer accounts for as much tax as the lines' names allow.
part of matching

proof fn next_share_fits(shares: [Match], at: Int, lines: [Line], deductions: [Deduction]) {
  require 0 <= at < shares.size and is_sharing(shares, lines, deductions)

  spec share = shares[at]
  claim from_line(shares[..at], share.line) + share.amount <= lines[share.line].tax
  claim for_deduction(shares[..at], share.deduction) + share.amount
    <= deductions[share.deduction].amount
}

// ## The network

spec fn joins(edges: [Edge], from: Int, to: Int) -> Bool {
  any edge in edges { edge.from == from and edge.to == to }
}

// The edge leads from the source to a line, or from a line to a portion that it names.
spec fn is_of_line(edge: Edge, lines: [Line], portions: [Portion]) -> Bool {
  if lines.get(edge.from - portions.size) is some(line) {
    edge.capacity == line.tax and portions.get(edge.to) is some(portion) and names(line, portion)
  } else {
    edge.from == portions.size + lines.size
      and lines.get(edge.to - portions.size) is some(line)
      and edge.capacity == line.tax
  }
}

// Or else it leads from a portion to its deduction, or from a deduction to the sink.
spec fn belongs(edge: Edge, lines: [Line], portions: [Portion], deductions: [Deduction]) -> Bool {
  sink = portions.size + lines.size + 1
  if portions.get(edge.from) is some(portion) {
    edge.to == sink + 1 + portion.deduction and edge.capacity == portion.amount
  } else if deductions.get(edge.from - sink - 1) is some(deduction) {
    edge.to == sink and edge.capacity == deduction.amount
  } else {
    is_of_line(edge, lines, portions)
  }
}

// Only a line can have two edges to the same node.
spec fn has_single_ends(edges: [Edge], first_line: Int, source: Int) -> Bool {
  every j, later in edges {
    every i in 0..j {
      first_line <= edges[i].from < source or edges[i].from != later.from or edges[i].to != later.to
    }
  }
}

// The network has all of the edges that the names allow, and no others. Some deductions may not
// reach the sink yet.
spec fn models(edges: [Edge], lines: [Line], portions: [Portion], deductions: [Deduction]) -> Bool {
  source = portions.size + lines.size
  every edge in edges { belongs(edge, lines, portions, deductions) }
    and has_single_ends(edges, portions.size, source)
    and every at, line in lines {
      every position, portion in portions {
        not names(line, portion)
          or (joins(edges, source, portions.size + at)
            and joins(edges, portions.size + at, position))
      }
    }
    and every at, portion in portions { joins(edges, at, source + 2 + portion.deduction) }
}

// These lines are connected to the source and to their portions, and nothing else is yet.
spec fn has_lines(edges: [Edge], named: [NamedLine], lines: [Line], portions: [Portion]) -> Bool {
  (first_line, source) = (portions.size, portions.size + lines.size)
  has_single_ends(edges, first_line, source)
    and every edge in edges {
      is_of_line(edge, lines, portions)
        and (edge.from != source or any each in named { edge.to == first_line + each.line })
    }
    and every each in named {
      joins(edges, source, first_line + each.line)
        and every at in each.portions { joins(edges, first_line + each.line, at) }
    }
}

// The new edges lead from a line's node to each of `targets`.
spec fn has_linked(
  before: [Edge],
  after: [Edge],
  node: Int,
  targets: [Int],
  capacity: Rupees,
) -> Bool {
  before.is_prefix_of(after)
    and every edge in after[before.size..] {
      edge.from == node and targets.has(edge.to) and edge.capacity == capacity
    }
    and every at in targets { joins(after, node, at) }
}

spec fn brings(edges: [Edge], supported: [Rupees], portions: [Portion]) -> Bool {
  supported.size == portions.size and every at, tax in supported { surplus(edges, at) == tax }
}

// Each line passes on just what the source brings it.
spec fn is_level(edges: [Edge], lines: [Line], portions: [Portion]) -> Bool {
  every at in 0..lines.size { surplus(edges, portions.size + at) == 0 }
}

// Each portion has gained one edge, which takes what it's brought to its deduction.
spec fn has_gathered(
  before: [Edge],
  after: [Edge],
  portions: [Portion],
  brought: [Rupees],
  supported: [Rupees],
  sink: Int,
) -> Bool {
  before.is_prefix_of(after)
    and after.size == before.size + portions.size
    and every j in before.size..after.size {
      portion = portions[j - before.size]
      after[j].from == j - before.size
        and after[j].to == sink + 1 + portion.deduction
        and after[j].capacity == portion.amount
    }
    and every at, portion in portions { joins(after, at, sink + 1 + portion.deduction) }
    and every node in 0..sink {
      surplus(after, node)
        == surplus(before, node)
          - if node < portions.size { brought.get(node) else 0 } else { Rupees(0) }
    }
    and every at, tax in supported {
      surplus(after, sink + 1 + at) == surplus(before, sink + 1 + at) + tax
    }
}

// Each of the deductions of one kind has gained one edge, which takes its support to the sink.
spec fn has_connected(
  before: [Edge],
  after: [Edge],
  deductions: [Deduction],
  supported: [Rupees],
  sink: Int,
  is_to_come: Bool,
) -> Bool {
  before.is_prefix_of(after)
    and every j in before.size..after.size {
      after[j].to == sink
        and deductions.get(after[j].from - sink - 1) is some(deduction)
        and after[j].capacity == deduction.amount
        and (deduction.received_in is none) == is_to_come
        and every i in before.size..j { after[i].from < after[j].from }
    }
    and every at, deduction in deductions {
      (deduction.received_in is none) != is_to_come or joins(after, sink + 1 + at, sink)
    }
    and every node: Int {
      at = node - sink - 1
      is_new =
        deductions.get(at) is some(deduction) and (deduction.received_in is none) == is_to_come
      node == sink
        or surplus(after, node)
          == surplus(before, node) - if is_new { supported.get(at) else 0 } else { Rupees(0) }
    }
}

spec fn shares_of(edges: [Edge], portions: [Portion], source: Int) -> [Match] {
  edges.filter(edge => portions.size <= edge.from < source and edge.carried > 0).map(edge => Match {
    line: edge.from - portions.size,
    deduction: portions.get(edge.to)?.deduction else -1,
    amount: edge.carried,
    basis: :named,
    part: portions.get(edge.to)?.part,
  })
}

// The network is complete, and each line, portion and deduction passes on just what it's brought.
spec fn is_flow(
  edges: [Edge],
  lines: [Line],
  portions: [Portion],
  deductions: [Deduction],
) -> Bool {
  source = portions.size + lines.size
  lists_portions(portions, deductions)
    and models(edges, lines, portions, deductions)
    and every edge in edges { 0 <= edge.carried <= edge.capacity }
    and every node in 0..source { surplus(edges, node) == 0 }
    and every at in 0..deductions.size { surplus(edges, source + 2 + at) == 0 }
    and every at in 0..deductions.size { joins(edges, source + 2 + at, source + 1) }
}

// ## From the flow to the shares

proof fn flow_is_sharing(
  edges: [Edge],
  lines: [Line],
  portions: [Portion],
  deductions: [Deduction],
) {
  spec shares = shares_of(edges, portions, portions.size + lines.size)

  require is_flow(edges, lines, portions, deductions)

  claim is_sharing(shares, lines, deductions)

  prove every at, line in lines { from_line(shares, at) <= line.tax } by {
    line_passes_on(edges, at, lines, portions, deductions)
  }

  prove every at, portion in portions {
    for_part(shares, portion.deduction, portion.part) <= portion.amount
  } by {
    portion_passes_on(edges, at, lines, portions, deductions)
  }

  prove every at, deduction in deductions { for_deduction(shares, at) <= deduction.amount } by {
    deduction_passes_on(edges, at, lines, portions, deductions)
  }
}

// A line has at most one edge from the source, so its shares come to what that edge carries.
proof fn line_passes_on(
  edges: [Edge],
  at: Int,
  lines: [Line],
  portions: [Portion],
  deductions: [Deduction],
) {
  spec (node, source) = (portions.size + at, portions.size + lines.size)
  spec spent = from_line(shares_of(edges, portions, source), at)

  require is_flow(edges, lines, portions, deductions) and 0 <= at < lines.size

  claim spent == outflow(edges, node) and spent <= lines[at].tax
  claim every edge in edges { edge.to != node or edge.carried == spent }

  prove spent == outflow(edges, node)
  if edges.find_where(edge => edge.to == node) is some(only) {
    prove every i, edge in edges { i == only or edge.to != node }
    prove inflow(edges, node) == edges[only].carried
  }
}

// The same goes for a portion and its edge to its deduction.
proof fn portion_passes_on(
  edges: [Edge],
  at: Int,
  lines: [Line],
  portions: [Portion],
  deductions: [Deduction],
) {
  require is_flow(edges, lines, portions, deductions) and 0 <= at < portions.size

  spec shares = shares_of(edges, portions, portions.size + lines.size)
  spec supported = for_part(shares, portions[at].deduction, portions[at].part)

  claim supported == inflow(edges, at)
  claim every edge in edges { edge.from != at or edge.carried == supported }

  prove supported == inflow(edges, at)
  if edges.find_where(edge => edge.from == at) is some(only) {
    prove every i, edge in edges { i == only or edge.from != at }
    prove outflow(edges, at) == edges[only].carried
  }
}

// And for a deduction and its edge to the sink.
proof fn deduction_passes_on(
  edges: [Edge],
  at: Int,
  lines: [Line],
  portions: [Portion],
  deductions: [Deduction],
) {
  spec source = portions.size + lines.size
  spec (node, supported) = (source + 2 + at, for_deduction(shares_of(edges, portions, source), at))

  require is_flow(edges, lines, portions, deductions) and 0 <= at < deductions.size

  claim every edge in edges { edge.from != node or edge.carried == supported }

  portions_pass_on(edges, portions, at, portions.size)
  prove supported == into_portions(edges, portions, at, portions.size)
  prove inflow(edges, node) == out_of_portions(edges, portions, at, portions.size)
  if edges.find_where(edge => edge.from == node) is some(only) {
    prove every i, edge in edges { i == only or edge.from != node }
    prove outflow(edges, node) == edges[only].carried
  }
}

// The node is one of the deduction's portions, among the first `count`.
spec fn is_portion_of(node: Int, portions: [Portion], deduction: Int, count: Int) -> Bool {
  node < count and portions.get(node) is some(portion) and portion.deduction == deduction
}

spec fn into_portions(edges: [Edge], portions: [Portion], deduction: Int, count: Int) -> Rupees {
  edges.sum(edge => if is_portion_of(edge.to, portions, deduction, count) {
    edge.carried
  } else {
    Rupees(0)
  })
}

spec fn out_of_portions(edges: [Edge], portions: [Portion], deduction: Int, count: Int) -> Rupees {
  edges.sum(edge => if is_portion_of(edge.from, portions, deduction, count) {
    edge.carried
  } else {
    Rupees(0)
  })
}

proof fn portions_pass_on(edges: [Edge], portions: [Portion], deduction: Int, count: Int) {
  require 0 <= count <= portions.size and every node in 0..count { surplus(edges, node) == 0 }
  claim into_portions(edges, portions, deduction, count)
    == out_of_portions(edges, portions, deduction, count)

  if count > 0 {
    last = count - 1
    portions_pass_on(edges, portions, deduction, last)
    is_its = portions[last].deduction == deduction
    prove into_portions(edges, portions, deduction, count)
      == into_portions(edges, portions, deduction, last)
        + if is_its { inflow(edges, last) } else { Rupees(0) }
    prove out_of_portions(edges, portions, deduction, count)
      == out_of_portions(edges, portions, deduction, last)
        + if is_its { outflow(edges, last) } else { Rupees(0) }
  }
}

// ## From the cut to the shares

spec fn portion_of(share: Match, portions: [Portion]) -> Int {
  portions.find_where(each => each.deduction == share.deduction and each.part == share.part) else -1
}

// The node that limits a share: its deduction's if that isn't near the sink, or else its portion's.
spec fn limit_of(share: Match, portions: [Portion], distances: [Int], sink: Int) -> Int {
  node = sink + 1 + share.deduction
  if is_near(distances, node) { portion_of(share, portions) } else { node }
}

spec fn by_limit(shares: [Match], portions: [Portion], distances: [Int], sink: Int) -> [Limited] {
  shares.map(share => Limited {
    line: share.line,
    limit: limit_of(share, portions, distances, sink),
    amount: share.amount,
  })
}

// Each limit that isn't near the sink is full, and each line that names a portion that is has been
// spent on such portions alone.
proof fn cut_shows_fullest(
  edges: [Edge],
  distances: [Int],
  lines: [Line],
  portions: [Portion],
  deductions: [Deduction],
) {
  spec source = portions.size + lines.size
  spec shares = shares_of(edges, portions, source)

  require is_flow(edges, lines, portions, deductions)
  require is_cut(edges, distances, source, source + 1)

  claim is_sharing(shares, lines, deductions) and is_fullest(shares, lines, deductions)

  flow_is_sharing(edges, lines, portions, deductions)
  prove every at, deduction in deductions {
    is_near(distances, source + 2 + at) or for_deduction(shares, at) == deduction.amount
  } by {
    deduction_passes_on(edges, at, lines, portions, deductions)
  }

  prove every at, portion in portions {
    is_near(distances, at)
      or not is_near(distances, source + 2 + portion.deduction)
      or for_part(shares, portion.deduction, portion.part) == portion.amount
  } by {
    portion_passes_on(edges, at, lines, portions, deductions)
  }

  prove every at, line in lines {
    not names_any_near(line, portions, distances)
      or is_spent_near(shares, at, line, portions, distances, source + 1)
  } by {
    line_is_spent_near(edges, distances, at, lines, portions, deductions)
  }

  prove every other: AnyShares {
    if is_sharing(other.shares, lines, deductions) {
      other.shares.sum(each => each.amount) <= shares.sum(each => each.amount)
    }
  } by {
    limits_are_cut(other.shares, shares, distances, lines, portions, deductions)
  }
}

proof fn limits_are_cut(
  other: [Match],
  shares: [Match],
  distances: [Int],
  lines: [Line],
  portions: [Portion],
  deductions: [Deduction],
) {
  spec sink = portions.size + lines.size + 1

  require lists_portions(portions, deductions)
  require is_sharing(other, lines, deductions) and is_sharing(shares, lines, deductions)
  require every at, deduction in deductions {
    is_near(distances, sink + 1 + at) or for_deduction(shares, at) == deduction.amount
  }

  require every at, portion in portions {
    is_near(distances, at)
      or not is_near(distances, sink + 1 + portion.deduction)
      or for_part(shares, portion.deduction, portion.part) == portion.amount
  }

  require every at, line in lines {
    not names_any_near(line, portions, distances)
      or is_spent_near(shares, at, line, portions, distances, sink)
  }

  claim other.sum(each => each.amount) <= shares.sum(each => each.amount)

  (theirs, ours) =
    (by_limit(other, portions, distances, sink), by_limit(shares, portions, distances, sink))
  open = List.filled_by(sink + 1 + deductions.size, node => is_near(distances, node))
  limits_keep_totals(other, distances, lines, portions, deductions)
  limits_keep_totals(shares, distances, lines, portions, deductions)
  cut_is_fullest(theirs, ours, open, lines.size)
}

proof fn limits_keep_totals(
  shares: [Match],
  distances: [Int],
  lines: [Line],
  portions: [Portion],
  deductions: [Deduction],
) {
  spec sink = portions.size + lines.size + 1
  spec limited = by_limit(shares, portions, distances, sink)

  require lists_portions(portions, deductions) and is_sharing(shares, lines, deductions)

  claim every share in shares {
    is_portion_for(portion_of(share, portions), share, lines, portions)
  }

  claim limited.sum(each => each.amount) == shares.sum(each => each.amount)
  claim every at: Int { of_line(limited, at) == from_line(shares, at) }
  claim every node in portions.size..=sink { of_limit(limited, node) == 0 }
  claim every at in 0..deductions.size {
    is_near(distances, sink + 1 + at)
      or of_limit(limited, sink + 1 + at) == for_deduction(shares, at)
  }

  claim every at, portion in portions {
    for_part(shares, portion.deduction, portion.part) <= portion.amount
      and of_limit(limited, at)
        == if is_near(distances, sink + 1 + portion.deduction) {
          for_part(shares, portion.deduction, portion.part)
        } else {
          Rupees(0)
        }
  }

  prove every share in shares {
    is_portion_for(portion_of(share, portions), share, lines, portions)
  } by {
    finds_portion(share, lines, portions, deductions)
  }

  prove every at, portion in portions {
    every share in shares {
      (portion_of(share, portions) == at)
        == (share.deduction == portion.deduction and share.part == portion.part)
    }
  }
}

spec fn is_portion_for(at: Int, share: Match, lines: [Line], portions: [Portion]) -> Bool {
  portions.get(at) is some(portion)
    and portion.deduction == share.deduction
    and portion.part == share.part
    and lines.get(share.line) is some(line)
    and names(line, portion)
}

proof fn finds_portion(share: Match, lines: [Line], portions: [Portion], deductions: [Deduction]) {
  require lists_portions(portions, deductions)
  require 0 <= share.line < lines.size and 0 <= share.deduction < deductions.size
  require is_named_in(lines[share.line], deductions[share.deduction], share.part)
  claim is_portion_for(portion_of(share, portions), share, lines, portions)
}

spec fn names_any_near(line: Line, portions: [Portion], distances: [Int]) -> Bool {
  any at, portion in portions { is_near(distances, at) and names(line, portion) }
}

spec fn is_spent_near(
  shares: [Match],
  at: Int,
  line: Line,
  portions: [Portion],
  distances: [Int],
  sink: Int,
) -> Bool {
  from_line(shares, at) == line.tax and every share in shares {
    share.line != at or is_near(distances, limit_of(share, portions, distances, sink))
  }
}

// Either the line is near the sink too, or its edge to that portion is full.
proof fn line_is_spent_near(
  edges: [Edge],
  distances: [Int],
  at: Int,
  lines: [Line],
  portions: [Portion],
  deductions: [Deduction],
) {
  spec (node, source) = (portions.size + at, portions.size + lines.size)

  require is_flow(edges, lines, portions, deductions)
  require is_cut(edges, distances, source, source + 1)
  require 0 <= at < lines.size and names_any_near(lines[at], portions, distances)

  claim is_spent_near(
    shares_of(edges, portions, source),
    at,
    lines[at],
    portions,
    distances,
    source + 1,
  )

  line_passes_on(edges, at, lines, portions, deductions)
  prove joins(edges, source, node)
  prove any edge in edges { edge.from == node and is_near(distances, edge.to) }
  if not is_near(distances, node)
      and edges.find_where(edge => edge.from == node and is_near(distances, edge.to))
        is some(full) {
    prove edges[full].carried == lines[at].tax
  }

  prove from_line(shares_of(edges, portions, source), at) == lines[at].tax
  prove every edge in edges {
    edge.from != node or edge.carried == 0 or is_near(distances, edge.to)
  }

  // A portion that's near the sink can only pass tax on to a deduction that is.
  prove every position, portion in portions {
    not is_near(distances, position)
      or is_near(distances, source + 2 + portion.deduction)
      or every edge in edges { edge.to != position or edge.carried == 0 }
  } by {
    portion_passes_on(edges, position, lines, portions, deductions)
  }

  prove every position, portion in portions {
    every share: Match {
      share.deduction != portion.deduction
        or share.part != portion.part
        or portion_of(share, portions) == position
    }
  }
}

// ## What follows from that

// If a line and a portion that it names both had something left, one more share would do better.
proof fn fullest_leaves_no_gap(tally: Tally, lines: [Line], deductions: [Deduction]) {
  require is_for(tally, lines, deductions) and are_named(tally.matches, lines, deductions)
  require is_sharing(tally.matches, lines, deductions)
  require is_fullest(tally.matches, lines, deductions)
  claim every at, line in lines {
    is_nameless(line) or is_exhausted(tally, at, line, deductions)
  }

  claim every at, line in lines { has_exhausted_parts(tally, at, line, deductions) }

  prove every line in 0..lines.size {
    every deduction in 0..deductions.size {
      if is_named_in(lines[line], deductions[deduction], none) {
        tally.unmatched[line] == 0 or tally.unsupported[deduction] == 0
      }
    }
  } by {
    amount = min(tally.unmatched[line], tally.unsupported[deduction])
    no_share_fits(
      tally.matches,
      Match { line, deduction, amount, basis: :named },
      lines,
      deductions,
    )
  }

  prove every line in 0..lines.size {
    every deduction in 0..deductions.size {
      every part, each in parts_of(deductions[deduction]) {
        if lines[line].invoices.has(each.invoice) {
          tally.unmatched[line] == 0
            or tally.unsupported[deduction] == 0
            or for_part(tally.matches, deduction, part) == each.tax
        }
      }
    }
  } by {
    room = each.tax - for_part(tally.matches, deduction, part)
    amount = min(room, min(tally.unmatched[line], tally.unsupported[deduction]))
    no_share_fits(
      tally.matches,
      Match { line, deduction, amount, basis: :named, part },
      lines,
      deductions,
    )
  }
}

proof fn no_share_fits(shares: [Match], more: Match, lines: [Line], deductions: [Deduction]) {
  require is_sharing(shares, lines, deductions) and is_fullest(shares, lines, deductions)
  require 0 <= more.line < lines.size and 0 <= more.deduction < deductions.size and more.amount >= 0
  require is_named_in(lines[more.line], deductions[more.deduction], more.part)
  require from_line(shares, more.line) + more.amount <= lines[more.line].tax
  require for_deduction(shares, more.deduction) + more.amount <= deductions[more.deduction].amount
  require every part, each in parts_of(deductions[more.deduction]) {
    more.part != some(part) or for_part(shares, more.deduction, part) + more.amount <= each.tax
  }

  claim more.amount == 0

  prove is_sharing(shares + [more], lines, deductions)

  no_sharing_is_fuller(shares, AnyShares { shares: shares + [more] }, lines, deductions)
}

proof fn no_sharing_is_fuller(
  shares: [Match],
  other: AnyShares,
  lines: [Line],
  deductions: [Deduction],
) {
  require is_fullest(shares, lines, deductions) and is_sharing(other.shares, lines, deductions)
  claim other.shares.sum(each => each.amount) <= shares.sum(each => each.amount)
}

proof fn fullest_covers(shares: [Match], other: [Match], lines: [Line], deductions: [Deduction]) {
  require is_sharing(shares, lines, deductions) and is_fullest(shares, lines, deductions)
  require covers_all_named(other, lines, deductions)
  claim covers_all_named(shares, lines, deductions)

  prove every at in 0..deductions.size {
    for_deduction(shares, at) <= for_deduction(other, at)
  } by {
    covering_is_most(shares, other, at, lines, deductions)
  }

  no_deduction_loses(shares, other, deductions.size)
  prove every at, deduction in deductions {
    for_deduction(other, at) == deduction.amount or every part in 0..parts_of(deduction).size {
      for_part(shares, at, part) == for_part(other, at, part)
    }
  } by {
    covering_is_most(shares, other, at, lines, deductions)
  }
}

// No sharing gives a deduction more than one that covers all that's named, and one that gives it as
// much covers its parts too.
proof fn covering_is_most(
  shares: [Match],
  other: [Match],
  at: Int,
  lines: [Line],
  deductions: [Deduction],
) {
  require is_sharing(shares, lines, deductions) and covers_all_named(other, lines, deductions)
  require 0 <= at < deductions.size

  spec count = parts_of(deductions[at]).size
  claim for_deduction(shares, at) <= for_deduction(other, at)
  claim for_deduction(shares, at) < for_deduction(other, at)
    or for_deduction(other, at) == deductions[at].amount
    or every part in 0..count { for_part(shares, at, part) == for_part(other, at, part) }

  if for_deduction(other, at) != deductions[at].amount { no_part_loses(shares, other, at, count) }
}

spec fn for_first(shares: [Match], count: Int) -> Rupees {
  shares.sum(share => if 0 <= share.deduction < count { share.amount } else { Rupees(0) })
}

// If no deduction has more from `shares`, then they only add up to as much if none has less.
proof fn no_deduction_loses(shares: [Match], other: [Match], count: Int) {
  require count >= 0
    and every at in 0..count { for_deduction(shares, at) <= for_deduction(other, at) }
  claim for_first(shares, count) <= for_first(other, count)
  claim for_first(shares, count) < for_first(other, count)
    or every at in 0..count { for_deduction(shares, at) == for_deduction(other, at) }

  if count > 0 {
    no_deduction_loses(shares, other, count - 1)
    prove for_first(shares, count)
      == for_first(shares, count - 1) + for_deduction(shares, count - 1)
  }
}

spec fn for_first_parts(shares: [Match], deduction: Int, count: Int) -> Rupees {
  shares.sum(share => {
    counts = share.deduction == deduction and share.part is some(part) and 0 <= part < count
    if counts { share.amount } else { Rupees(0) }
  })
}

// The same goes for one deduction's parts.
proof fn no_part_loses(shares: [Match], other: [Match], at: Int, count: Int) {
  require count >= 0
    and every part in 0..count { for_part(shares, at, part) <= for_part(other, at, part) }
  claim for_first_parts(shares, at, count) <= for_first_parts(other, at, count)
  claim for_first_parts(shares, at, count) < for_first_parts(other, at, count)
    or every part in 0..count { for_part(shares, at, part) == for_part(other, at, part) }

  if count > 0 {
    no_part_loses(shares, other, at, count - 1)
    prove for_first_parts(shares, at, count)
      == for_first_parts(shares, at, count - 1) + for_part(shares, at, count - 1)
    prove for_first_parts(other, at, count)
      == for_first_parts(other, at, count - 1) + for_part(other, at, count - 1)
  }
}
