// What each line with names takes, before any is moved to make room.
part of matching

// `line` and `portion` are positions.
data Choice { line: Int, portion: Int, amount: Rupees }

// One line after another takes the likeliest of what's left. It may take what a later line needed.
fn first_choice(
  named: [NamedLine],
  lines: [Line],
  portions: [Portion],
  deductions: [Deduction],
) -> List<Choice> {
  var room = Room(portions, deductions)
  var choices = List<Choice>(), put_off = List<Taken>()
  for each in named {
    line = lines[each.line]
    groups = group_by_deduction(each.portions, portions)
    var offers = List<Offer>()
    for group, among in groups {
      (at, amount) = (portions[among[0]].deduction, room.reached_by(among, portions))
      if amount > 0 { offers.push(line.offer(group, at, deductions[at], amount)) }
    }

    var left = Rupees(line.tax)
    for offer in choose(offers, line.tax) {
      if left == 0 { break }
      taken = Taken {
        line: each.line,
        portions: groups[offer.group],
        amount: min(left, offer.amount),
      }

      left -= taken.amount
      room.in_deduction[offer.place.deduction] -= taken.amount
      if offer.is_through_invoice {
        taken.spread(edit room, edit choices)
      } else {
        put_off.push(taken)
      }
    }
  }

  // A line that names an advance and its invoices gets only the parts that other lines didn't need.
  for taken in put_off.sorted_by(each => each.line) { taken.spread(edit room, edit choices) }
  choices
}

// How much of each portion, and of each deduction, no line has taken yet.
data Room { in_portion: List<Rupees>, in_deduction: List<Rupees> }

fn Room.new(portions: [Portion], deductions: [Deduction]) -> Room {
  Room {
    in_portion: portions.map(portion => Rupees(portion.amount)),
    in_deduction: deductions.map(deduction => Rupees(deduction.amount)),
  }
}

// A line's portions come with each deduction's together.
fn group_by_deduction(named: [Int], portions: [Portion]) -> List<[Int]> {
  from named

  named.chunks_by(at => portions[at].deduction)
}

// How much of a deduction a line could take, if it names this group of its portions.
fn Room.reached_by(self, group: [Int], portions: [Portion]) -> Rupees {
  min(@in_deduction[portions[group[0]].deduction], group.sum(at => @in_portion[at]))
}

// What a line takes of one deduction, and the portions of it that the line names.
data Taken { line: Int, portions: List<Int>, amount: Rupees }

fn Taken.spread(self, edit room: Room, edit choices: List<Choice>) {
  var left = @amount
  for portion in @portions {
    amount = min(left, room.in_portion[portion])
    if amount == 0 { continue }
    choices.push(Choice { line: @line, portion, amount })
    room.in_portion[portion] -= amount
    left -= amount
  }
}
