// Splits the parts of a customer's advances into cash and tax.
//
// They're always split afresh, so a mistake that has been corrected leaves no trace in them.
import ./settlement { Prepaid }
import ./values { Amount, Rupees }

// `advance` and `invoice` are positions.
pub data Use { advance: Int, invoice: Int, amount: Amount }

// Returns each use's part. `taxes` has each invoice's tax, and `uses` the earliest first.
pub fn split(take advances: List<Prepaid>, taxes: [Rupees], uses: [Use]) -> List<Prepaid> {
  var parts = List<Prepaid>(), held = List.filled(taxes.size, Rupees(0))
  for Use { advance, invoice, amount } in uses {
    left = advances[advance]
    part = left.draw(amount, max(taxes[invoice] - held[invoice], Rupees(0)))
      else panic("an advance's uses come to no more than it holds")
    advances[advance] = Prepaid {
      cash: left.cash - part.cash,
      withheld: left.withheld - part.withheld,
    }

    held[invoice] += part.withheld
    parts.push(part)
  }

  parts
}
