// How the postings and a district's columns grow. `push` would double them, which wastes too much
// room.

// Returns the step that a list of this size grows by. It's a power of two, and but for a short list
// it's from a quarter to a half of the size, so no item is copied more than a few times.
pub inline fn growth_step_for(size: Int) -> Int { max(1 << u64(size / 4).bit_width(), 8) }
