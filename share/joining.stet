// Whether people can create their own accounts. A firm's timings are secret, so a keeper has to
// invite each of them.
pub const anyone_may_join = false
