// Weights are exact to a hundredth, in whichever unit the gym uses.

pub const max_weight = 2000

pub type Amount = Decimal(2)
pub type Weight = Amount where 0 < it <= max_weight

pub fn format(amount: Amount) -> Text { amount.text().without_trailing_zeros() }

expect format(100) == "100" and format(82.5) == "82.5" and format(1.25) == "1.25"
