// Whether people can create their own accounts. If not, staff have to invite each of them.
pub const anyone_may_join = true

// The most people that can join one shortlist's team, counting those who are invited.
pub const max_members = 20
