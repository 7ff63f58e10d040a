// The names of the two controls that can have the keys.

pub const log = "log"
pub const search = "search"
