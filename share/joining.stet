// Whether people can create their own accounts. Everyone with an account sees the whole roadmap, so
// a manager has to invite each of them.
pub const anyone_may_join = false
