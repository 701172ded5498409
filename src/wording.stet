// Times as the picture shows them, which is in UTC.
import time

pub fn clock(moment: Moment) -> Text {
  of_day = time.time_of_day(moment)
  "{of_day.hour.zero_pad(2)}:{of_day.minute.zero_pad(2)}"
}

pub fn date_and_clock(moment: Moment) -> Text { "{time.date(moment)} {clock(moment)}" }

pub fn day(moment: Moment) -> Text {
  date = time.date(moment)
  "{date.day} {time.month_names[date.month - 1].first_bytes(3)}"
}

expect clock(Moment.from_seconds(3900)) == "01:05"
expect day(Moment.from_seconds(-1)) == "31 Dec"
