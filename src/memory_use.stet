// How full memory is. The percentages are of STET_MEMORY, and have to match the store's own.
import serving

const full_percent = 75
const end_of_reserve_percent = 77

// Memory in use wavers, so it counts as full this many pages sooner, which is 1 MB.
const margin_pages = 256

// Whether the store only lets a change add a little, from its reserve.
pub fn is_full() -> Bool { serving.lasts_past(full_percent, margin_pages) }

// Whether the reserve is used up too, so that nobody can sign in or object.
pub fn is_past_the_reserve() -> Bool { serving.lasts_past(end_of_reserve_percent, 0) }
