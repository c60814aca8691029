// When tax falls, as against a line's quarter.
part of matching

// A customer deducts when they send the money, and it takes time to arrive.
pub const days_in_transit = 7

fn Deduction.is_ahead_of(self, quarter: Int) -> Bool { quarter < (@ahead_until else return true) }

type Timing = on_time | to_come | late | ahead

fn Deduction.timing(self, quarter: Int) -> Timing {
  if @is_ahead_of(quarter) { return :ahead }
  received_in = @received_in else return :to_come
  if quarter <= received_in { :on_time } else { :late }
}
