// Fields that have a Gap between them never share a cache line, so a core that writes one doesn't
// slow the cores that read the other.
pub type Gap = [u8; 64]

pub const gap: Gap = [0; 64]
