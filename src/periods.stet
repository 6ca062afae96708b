// Reads which months the tonnage or the trend is asked for, and in what form.
import error
import server/http
import ./calendar { Calendar, Month }

const max_months = 60

pub type Unit = kg | tonnes

// With `live`, a report uses no edition.
pub data Period { month: Month?, from: Month?, to: Month?, live: Bool = false, unit: Unit = :kg }

pub Period is http.Query

// Unless it says otherwise, the period ends with this month and has `usual_size` months.
pub fn Period.months(self, city: Calendar, now: Moment, usual_size: Int) -> List<Month> {
  // No month is skipped or repeated.
  claim if succeeds {
    result.size > 0
      and (@from is none or @from == result[0])
      and (@to is none or @to == result[result.size - 1])
      and every at, month in result { result[0].months_until(month) == at }
  }

  // A `month` is the whole period, and is refused only with `from` or `to`.
  claim if @month is some(only) {
    if @from is none and @to is none { succeeds and result == [only] } else { fails }
  }

  if @month is some(only) {
    if @from is none and @to is none { return [only] }
    fail error.bad_request("give month, or from and to, but not both", code: "bad_period")
  }

  to = @to else city.month_of(now)
  from = @from else max(
    to.plus_months(1 - usual_size) else panic("a Month is long after the year 0"),
    calendar.first_month,
  )
  if not (0 <= from.months_until(to) < max_months) {
    fail error.bad_request("a period runs forward, for 1 to 60 months", code: "bad_period")
  }

  List.filled_by(from.months_until(to) + 1, at => {
    Month(from.plus_months(at) else panic("it's no later than `to`"))
  })
}
