// Fields that have a Gap between them never share a cache line, so a core that writes one doesn't
// slow the cores that read the other. It isn't an array, since the compiler moves those to the end.
pub type Gap = (Int, Int, Int, Int, Int, Int, Int, Int)

pub const gap: Gap = (0, 0, 0, 0, 0, 0, 0, 0)
