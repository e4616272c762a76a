// The hundred points that each member spreads over the criteria.

pub const budget = 100

pub type Points = Int where 0 <= it <= budget, "Give a whole number from 0 to 100."

// They're in the order of the sheet's criteria, which can't change once weighting has opened.
pub type Weights = List<Points> where spent(it) == budget

pub fn spent(given: [Points]) -> Int { given.sum(points => points) }

pub fn as_numbers(given: [Points]) -> List<Int> { given.map(points => Int(points)) }

// Keeps the proportions, as nearly as whole points can.
pub fn scaled_to_budget(given: [Points]) -> List<Points> {
  require spent(given) > 0
  claim spent(result) == budget and result.size == given.size

  // What mattered more to someone never ends up mattering less.
  tested claim every more in 0..given.size {
    every less in 0..given.size { given[more] <= given[less] or result[more] >= result[less] }
  }

  shares = WholePoints.units(budget).split_by_weights(as_numbers(given))
    else panic("some points are spent")
  shares.map(share => Points(share.units))
}

type WholePoints = Decimal(0)
