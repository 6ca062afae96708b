// Picks the one flag that a load shows.
import json { Json }
import ./entries { Entry }
import ./misfit { Misfit }

pub type Flag = unknown_streets | too_heavy | too_light | maybe_reweighed | lifts_changed
pub Flag is Json

// The order matters, since a load gets the first of these that applies.
pub fn first_that_applies(entry: Entry, misfit: Misfit?) -> Flag? {
  if not entry.unknown_streets.is_empty() { return :unknown_streets }
  if entry.may_be_reweighed { return :maybe_reweighed }
  if misfit == :too_heavy { return :too_heavy }
  if misfit == :too_light { return :too_light }

  // It's being shared out again, although a supervisor last said that it shouldn't be.
  if entry.review_state == :set_aside_lapsed and not entry.lifted.is_empty() {
    return :lifts_changed
  }

  none
}

// Whether the load would be flagged even if it had never been set aside.
pub spec fn doubts_streets_or_weight(flag: Flag?) -> Bool {
  flag is not none and flag != :lifts_changed
}
