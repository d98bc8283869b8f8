// Months, as the page shows them.
import locale
import time { YearMonth }

// The month that it is where the person is.
pub fn local_month() -> YearMonth {
  now = Clock.now()
  (locale.local_date(now) else time.date(now)).year_month()
}

pub fn short_name(month: YearMonth) -> Str { time.month_names[month.month - 1].first_bytes(3) }
