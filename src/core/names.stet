// The texts that callers choose.

// What people read, such as "Main Arena".
pub type Name = Text where not it.is_blank() and it.size <= 200, "must have 1 to 200 bytes"
