// The callers' roles. A higher role includes the lower ones.
pub const admin = 2
