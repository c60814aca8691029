// When tax falls, as against a line's quarter.
part of matching

// A customer deducts when they send the money, and it takes time to arrive.
pub const days_in_transit = 7

// One invoice's tax is taken in this order, which is what "in turn" means.
table Timing     | is_ahead: Bool {
  own_quarter    | false  // received in the line's quarter
  earlier        | false  // received before it
  later          | false  // received after it
  to_come        | false
  ahead_booked   | true  // received after it, and booked by its end
  ahead_unbooked | true  // received and booked after it
  ahead_to_come  | true
}

fn Timing.is_before(self, other: Timing) -> Bool { Int(self) < Int(other) }

fn Timing.is_on_time(self) -> Bool { self is :own_quarter | :later }

fn Deduction.timing(self, quarter: Int) -> Timing {
  is_ahead = if @ahead_until is some(until) { quarter < until } else { true }
  received_in = @received_in else return if is_ahead { :ahead_to_come } else { :to_come }
  if is_ahead {
    return if @booked_in <= quarter { :ahead_booked } else { :ahead_unbooked }
  }

  if received_in == quarter {
    :own_quarter
  } else if received_in < quarter {
    :earlier
  } else {
    :later
  }
}
