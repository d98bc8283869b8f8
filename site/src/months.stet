// Months, as the page shows them.
import locale
import time { YearMonth }
import ../../share/promise { months_offered }

// The month that it is where the person is.
pub fn local_month() -> YearMonth {
  now = Clock.now()
  (locale.local_date(now) else time.date(now)).year_month()
}

pub fn short_name(month: YearMonth) -> Str { time.month_names[month.month - 1].first_bytes(3) }

// The months that a lead may choose from. They may also keep the saved one, even if it has passed.
pub fn month_choices(this_month: YearMonth, saved: YearMonth?) -> List<YearMonth> {
  last = this_month.plus_months(months_offered - 1) else this_month
  var choices = this_month.through(last)
  if saved is some(month) and not choices.has(month) { choices.push(month) }
  choices.sorted()
}
