// Times as the production's clocks show them.
import time { Date }
import zone { Zone }
import ./refusal { Refusal }

pub fn show(time_zone: Zone, at: Moment) -> Text { time_zone.format("%a %F %H:%M %Z", at) }

pub fn show_without_date(time_zone: Zone, at: Moment) -> Text { time_zone.format("%H:%M %Z", at) }

// Returns when the date begins, and when the next one does.
pub fn span_of(time_zone: Zone, date: Date) -> (Moment, Moment) {
  next = date.plus_days(1) else fail Refusal.bad_date
  (time_zone.start_of_day(date), time_zone.start_of_day(next))
}
