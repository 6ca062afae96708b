import ./state { Remark, Review }

// The ticket is at revision 2.
fn reviewed(verdict: Verdict, revision: Int, had_unknown_streets: Bool) -> Standing {
  remark = Remark { by: "sue", at: Moment.epoch(), note: "" }
  Standing { revision: 2, review: Review { verdict, revision, remark, had_unknown_streets } }
}

test "a review lapses with its revision, and only an acceptance depends on the map" {
  (had_unknown, has_unknown) = (each(true, false), each(true, false))
  expect state_of(Standing {}, has_unknown) == :unreviewed
  expect state_of(reviewed(:set_aside, 2, had_unknown), has_unknown) == :set_aside
  expect state_of(reviewed(:set_aside, 1, had_unknown), has_unknown) == :set_aside_lapsed
  expect state_of(reviewed(:accept, 1, had_unknown), has_unknown) == :acceptance_lapsed
  expect state_of(reviewed(:accept, 2, had_unknown), has_unknown)
    == if had_unknown == has_unknown { :accepted } else { :other_flag_accepted }
}
