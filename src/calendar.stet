// Which times are believed, and which of the city's months each is in.
import error
import settings
import time
import tzdata
import zone

// The start of 2000. A device that sends an earlier time has lost its clock.
const earliest = Moment.from_seconds(946_684_800)

// How far a device's clock may run ahead of the server's.
const max_clock_lead = 1h

// Refuses a time that only a wrong clock would give. `field` names it in the request.
pub fn check_time(field: Str, at: Moment, now: Moment) {
  if at < earliest or at > now + max_clock_lead {
    fail error.with_field(
      error.bad_request("is in the future, or before 2000", code: "bad_time"),
      field,
    )
  }
}

pub type Month = time.YearMonth
  where 1970 <= it.year < 9999, "must be a month from 1970-01 to 9998-12"

pub const first_month: Month = time.YearMonth { year: 1970, month: 1 }

pub data Calendar { zone: zone.Zone }

pub fn from_settings() -> Calendar {
  named = settings.parsed("TIME_ZONE", tzdata.load, "a time zone's name, such as Europe/Oslo")
  Calendar { zone: named else zone.Zone.new_utc() }
}

// The calendar that main read.
pub fn given() -> Frozen<Calendar> { settings.Given<Calendar>.get() }

pub fn Calendar.start(self, month: Month) -> Moment { @zone.start_of_day(month.first_day()) }

// The first moment that's after the month.
pub fn Calendar.end(self, month: Month) -> Moment {
  @zone.start_of_day(
    month.last_day().plus_days(1) else panic("a Month ends before the year 9999 does")
  )
}

pub fn Calendar.month_of(self, at: Moment) -> Month {
  // The months leave no gap, and don't overlap.
  claim every other: Month { (@start(other) <= at < @end(other)) == (other == result) }

  var month: Month = @zone.to_local(at).date.year_month()

  // Clocks that go back just after midnight show the old month again, but it stays ended.
  while at >= @end(month) {
    invariant @start(month) <= at

    month = @zone.to_local(@end(month)).date.year_month()
  }

  // Every other month ends before this one starts, or starts after it ends.
  prove every other: Month {
    if other < month { @end(other) <= @start(month) }
  } by {
    ends_first(self, other, month)  // The mirror of the step below.
  }

  prove every other: Month {
    if month < other { @end(month) <= @start(other) }
  } by {
    ends_first(self, month, other)
  }

  month
}

proof fn ends_first(city: Calendar, earlier: Month, later: Month) {
  require earlier < later
  claim city.end(earlier) <= city.start(later)
}
