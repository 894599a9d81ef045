// The game that's being played.
import ./rules/levels { day_shift }

pub var level = day_shift[0]
pub var visit = day_shift[0].begin()
