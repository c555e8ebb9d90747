// How dates and times are written, on the screen and in the report.
import time
import ./trip { Departure }
import ./typical { Slot }

const day_names = ["Mon", "Tue", "Wed", "Thu", "Fri", "Sat", "Sun"]

// Such as "Mon  2 Mar 07:10", which always has the same width.
pub fn departure(when: Departure) -> Text {
  date = when.date
  day = "{date.day}".pad_start(2)
  month = time.month_names[date.month - 1].first_bytes(3)
  "{day_names[date.weekday() - 1]} {day} {month} {clock(when.time)}"
}

// Such as "2026-03-02 07:10".
pub fn date_and_time(when: Departure) -> Text { "{when.date} {clock(when.time)}" }

// Such as "Sat 07:00".
pub fn slot(shown: Slot) -> Text { "{shown.days.title} {clock(shown.start)}" }

// Such as "Sat     07:00", which always has the same width.
pub fn padded_slot(shown: Slot) -> Text { "{shown.days.title.pad_end(7)} {clock(shown.start)}" }

pub fn clock(seconds: Int) -> Text {
  "{(seconds / 3600).zero_pad(2)}:{(seconds / 60 % 60).zero_pad(2)}"
}
