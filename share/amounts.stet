// Masses and marks, and the sums on them that both the server and the page's previews need.

pub type Milligrams = Int where 0 <= it <= 1_000_000, "Enter whole milligrams, from 0 to 1,000,000."

// A mass that can't be nothing.
pub type Portion = Int where 1 <= it <= 1_000_000, "Enter whole milligrams, from 1 to 1,000,000."

pub type Marks = Decimal(2)

// The marks that 100 mg costs.
pub type Price = Marks where 0 <= it <= 100, "Enter a price from 0 to 100 marks."

// `best_yield` is the most product that `minimum` of starting material can give.
pub data Targets { minimum: Portion, best_yield: Portion }

pub fn mg(amount: Int) -> Text { "{amount.with_commas()} mg" }
pub fn marks(cost: Marks) -> Text { "{cost} marks" }

// The most product that this much starting material can give.
pub fn Targets.best_from(self, used: Milligrams) -> Int {
  claim result * @minimum <= used * @best_yield < (result + 1) * @minimum

  used * @best_yield / @minimum
}

// What a top-up costs, rounded up to a hundredth of a mark.
pub fn cost_of(amount: Milligrams, price: Price) -> Marks {
  claim (result.units - 1) * 100 < amount * price.units <= result.units * 100
  claim result >= 0  // Nobody gains marks by asking.

  Marks.units((amount * price.units).ceil_div(100))
}

// Rounded to the nearest, and 0 if there's no whole.
pub fn percent(part: Int, whole: Int) -> Int {
  if whole == 0 { 0 } else { (part * 100 + whole / 2) / whole }
}

expect percent(2, 3) == 67 and percent(1, 3) == 33 and percent(0, 0) == 0
