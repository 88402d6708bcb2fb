// Fish and lumps are known by number. A newcomer takes the number of the one that it replaces.

pub const shoal_size = 30
pub const most_lumps = 16

pub type FishId = Int where 0 <= it < shoal_size
pub type LumpId = Int where 0 <= it < most_lumps
