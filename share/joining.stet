// Whoever has an account sees the whole book, so a manager has to invite each of them.
pub const anyone_may_join = false
