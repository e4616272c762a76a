// Whether a member has weighed, which is all that their team can tell before the reveal.

pub type WeightsStatus = missing | carried_over | saved_this_round

// Weights from an earlier round count just as this round's do.
pub fn WeightsStatus.is_counted(self) -> Bool { self is not :missing }
