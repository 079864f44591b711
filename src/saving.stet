// What a cleaning saves. A cleaned hull fouls again at the same rate, so the gap in excess that a
// cleaning opens stays as it is.
import ./plan { Dollars }

// `cautious_usd` is the saving if the fouling is at the low end of its margin.
pub data Saving { tonnes: F64, usd: Dollars, cautious_usd: Dollars }

// `clean_tonnes` is what a clean hull burns from the cleaning until the savings end.
pub fn Saving.new(clean_tonnes: F64, gap: F64, cautious_gap: F64, usd_per_tonne: F64) -> Saving {
  // A cleaning that removes nothing saves nothing, and doesn't add to the fuel bill.
  tonnes = clean_tonnes * max(gap, 0.0)
  cautious_tonnes = clean_tonnes * max(cautious_gap, 0.0)
  Saving {
    tonnes,
    usd: whole_dollars(tonnes * usd_per_tonne),
    cautious_usd: whole_dollars(cautious_tonnes * usd_per_tonne),
  }
}

fn whole_dollars(amount: F64) -> Dollars {
  amount.to_int(0, Int.max_value()) else panic("no real ship saves over $9 quintillion")
}
