// The hundred points that each member spreads over the criteria.

pub const budget = 100

pub type Points = Int where 0 <= it <= budget, "Give a whole number from 0 to 100."

// They're in the order of the sheet's criteria, which can't change once weighting has opened.
pub type Weights = List<Points> where spent(it) == budget

pub fn spent(given: [Points]) -> Int { given.sum(points => points) }

pub fn as_numbers(given: [Points]) -> List<Int> { given.map(points => Int(points)) }

// Keeps the proportions, as nearly as whole points can.
pub fn scaled_to_budget(given: [Points]) -> List<Points> {
  require spent(given) > 0
  claim spent(result) == budget and result.size == given.size

  // What mattered more to someone never ends up mattering less.
  tested claim every more in 0..given.size {
    every less in 0..given.size { given[more] <= given[less] or result[more] >= result[less] }
  }

  whole = spent(given)
  var shares = List<Points>(), carry = 0
  for at, points in given {
    invariant 0 <= carry < whole and spent(shares) * whole + carry == budget * spent(given[..at])

    due = budget * points + carry
    shares.push(due / whole)
    carry = due % whole
  }

  shares
}
