// When tax falls, as against a line's quarter.
part of matching

// A customer deducts when they send the money, and it takes time to arrive.
pub const days_in_transit = 7

fn Deduction.is_ahead_of(self, quarter: Int) -> Bool { quarter < (@due else return true) }

type Timing = on_time | unpaid | late | ahead

fn Deduction.timing(self, quarter: Int) -> Timing {
  if @is_ahead_of(quarter) { return :ahead }
  last = @last else return :unpaid
  if quarter <= last { :on_time } else { :late }
}
