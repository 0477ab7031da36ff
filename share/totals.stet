// The sums of money in a room's plan.
import ./money { Dollars }

// `rent` is for all of the empty dates. `accepted` and `suggested` are what those offers bring in.
pub data Totals { rent: Dollars, accepted: Dollars, suggested: Dollars }

// What the room brings in if the tenant accepts the whole suggestion.
pub fn Totals.best(self) -> Dollars { @accepted + @suggested }
