// How long the page takes over things. The rules take no time, so none of this changes a game.

// When a move brings several noises, each sounds and spreads this long after the one before.
pub const gap_between_noises = 1s

// Moves are ignored for this long after the game changes.
pub const usual_pause = 450ms
pub const pause_after_bad_sign = 1400ms
