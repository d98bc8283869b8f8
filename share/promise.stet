// What one team promises to the others.
import time { YearMonth }
import unicode

pub type Title = Text
  where has_words(it) and it.char_count() <= 60, "Enter a title of up to 60 characters."

pub type Sentence = Text
  where has_words(it) and it.char_count() <= 300, "Write a sentence of up to 300 characters."

// An acceptance covers all three fields, so a change to any of them needs a new one.
pub data Promise { title: Title, wording: Sentence, month: YearMonth }

// How many months a lead can choose from, starting with the current one.
pub const months_offered = 60

pub fn has_words(text: Str) -> Bool { not unicode.trim(text).is_empty() }

// A month has ended only once it has in every time zone, so that nobody is late too soon.
pub fn current_month(now: Moment) -> YearMonth { time.date(now - 12h).year_month() }

pub fn end_of(month: YearMonth) -> Moment { month.last_day().start_of_day() + 36h }

// As in "March 2027".
pub fn month_text(month: YearMonth) -> Text { "{time.month_names[month.month - 1]} {month.year}" }

test "a month lasts until noon UTC on the first day of the next" {
  noon = time.parse("2028-01-01T12:00:00Z") else never
  expect month_text(current_month(noon - 1ms)) == "December 2027"
  expect month_text(current_month(noon)) == "January 2028"
  expect end_of(current_month(noon - 1ms)) == noon
}
