// The hundred points that each member spreads over the criteria.

pub const budget = 100

pub type Points = Int where 0 <= it <= budget, "Give a whole number from 0 to 100."

// They're in the order of the sheet's criteria, which can't change once weighting has opened.
pub type Weights = List<Points> where spent(it) == budget

pub fn spent(given: [Points]) -> Int { given.sum(points => points) }
