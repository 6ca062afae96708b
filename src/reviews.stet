// Works out what a ticket's last review still covers, since its lifts or the map may have changed.
import ./state { Standing, Verdict }

// A review is about the lifts that the supervisor saw, and `stands` until those change. An
// acceptance is also about either the load's unknown streets or its weight. If the map has since
// made the other one the question, the state is `other_flag_accepted`.
pub table ReviewState | stands: Bool {
  unreviewed          | false
  accepted            | true
  other_flag_accepted | true
  acceptance_lapsed   | false
  set_aside           | true
  set_aside_lapsed    | false
}

pub fn state_of(standing: Standing, has_unknown_streets: Bool) -> ReviewState {
  claim (result == :set_aside) == is_reviewed_as(standing, :set_aside)
  claim (result is :set_aside | :set_aside_lapsed) == was_set_aside(standing)
  claim result.stands == (is_reviewed_as(standing, :accept) or is_reviewed_as(standing, :set_aside))

  review = standing.review else return :unreviewed
  has_lapsed = review.revision != standing.revision
  match review.verdict {
    :set_aside if has_lapsed => :set_aside_lapsed
    :set_aside => :set_aside
    :accept if has_lapsed => :acceptance_lapsed
    :accept if review.had_unknown_streets != has_unknown_streets => :other_flag_accepted
    :accept => :accepted
  }
}

// Whether a supervisor gave this verdict on the ticket as it is now.
pub spec fn is_reviewed_as(standing: Standing, verdict: Verdict) -> Bool {
  standing.review is some(review)
    and review.revision == standing.revision
    and review.verdict == verdict
}

// Whether a supervisor's last word on the ticket was to set it aside, however long ago.
pub spec fn was_set_aside(standing: Standing) -> Bool {
  standing.review is some(review) and review.verdict == :set_aside
}
