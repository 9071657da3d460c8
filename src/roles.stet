// The callers' roles. A higher role includes the lower ones.
pub const not_staff = 0
pub const desk = 1
pub const admin = 2
