// The units that everything is counted in. Water and sediment are whole numbers, so that they add
// up exactly.
pub module

import json { Json }

// Whole liters of water, or whole milligrams of sediment.
pub type Amount = Int where it >= 0

// A size, a depth or a concentration, as an engineer writes it.
pub type Quantity = Decimal(3) where it >= 0

pub type Percent = Decimal(2) where 0 <= it <= 100

// 100%, in a Percent's units.
const whole_percent = 10_000

// The two things that an outlet is judged on.
pub type Measure = water | sediment

// Some water, and the sediment that it carries.
pub data Load is Json { liters: Amount = 0, sediment_mg: Amount = 0 }

pub fn Load.amount(self, measure: Measure) -> Amount {
  // Claims about every measure rely on this to cover both.
  claim result == if measure == :water { @liters } else { @sediment_mg }

  match measure {
    :water => @liters
    :sediment => @sediment_mg
  }
}

pub fn Load.plus(self, other: Load) -> Load {
  Load { liters: @liters + other.liters, sediment_mg: @sediment_mg + other.sediment_mg }
}

pub fn Load.minus(self, part: Load) -> Load {
  require part.liters <= @liters and part.sediment_mg <= @sediment_mg

  Load { liters: @liters - part.liters, sediment_mg: @sediment_mg - part.sediment_mg }
}

// Returns `part / whole` of an amount, rounded down. All of nothing is the whole amount.
internal fn share(amount: Amount, part: Amount, whole: Amount) -> Amount {
  require part <= whole
  claim result <= amount
  claim if part == whole { result == amount }
  claim if whole > 0 { result * whole <= amount * part < (result + 1) * whole }

  if part == whole { return amount }
  amount.mul_div(part, whole, :floor) else panic("a share is no larger than its amount")
}

// Returns a percentage of an amount, rounded down.
internal fn percent_of(amount: Amount, percent: Percent) -> Amount {
  share(amount, percent.units, whole_percent)
}

// Returns what's left once a percentage is taken from an amount, rounded down.
internal fn left_after(amount: Amount, percent: Percent) -> Amount {
  share(amount, whole_percent - percent.units, whole_percent)
}

expect share(10, 1, 3) == 3
expect share(Int.max_value(), 2, 4) == Int.max_value() / 2
expect percent_of(999, 80) == 799
expect left_after(999, 80) == 199
