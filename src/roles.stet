// The callers' roles. A higher role includes the lower ones.
pub const not_staff = 0
pub const desk = 1
pub const admin = 2

// The names of the administrators and clerks that the server was started with.
pub data Staff { names: Set<Text> }
