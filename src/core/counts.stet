// Numbers of seeds, plants and trays.

// The database holds all of a source's seed to this, so none of its batches or totals has more.
pub const most = 1_000_000_000

pub type Count = Int where 0 <= it <= most
pub type Several = Int where 1 <= it <= most
