// Whether people can create their own accounts, as observers. The plan shows which software will go
// without security fixes, so a release lead has to invite each of them.
pub const anyone_may_join = false
