// Which times are believed.
import error

// The start of 2000. A device that sends an earlier time has lost its clock.
const earliest = Moment.from_seconds(946_684_800)

// How far a device's clock may run ahead of the server's.
const max_clock_lead = 1h

// Refuses a time that only a wrong clock would give. `field` names it in the request.
pub fn check_time(field: Str, at: Moment, now: Moment) {
  if at < earliest or at > now + max_clock_lead {
    fail error.with_field(
      error.bad_request("is in the future, or before 2000", code: "bad_time"),
      field,
    )
  }
}
