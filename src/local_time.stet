// Times as the production's clocks show them.
import time { Date, TimeOfDay }
import zone { Zone }

pub fn show(time_zone: Zone, at: Moment) -> Text { time_zone.format("%a %F %H:%M %Z", at) }

pub fn show_without_date(time_zone: Zone, at: Moment) -> Text { time_zone.format("%H:%M %Z", at) }

// Returns when the date begins, and when the next one does.
pub fn span_of(time_zone: Zone, date: Date) -> (Moment, Moment) {
  next = date.plus_days(1) else panic("the calendar's last year is refused as it's parsed")
  (time_zone.start_of_day(date), time_zone.start_of_day(next))
}

// Returns the earlier and the later reading of a local time. They differ only if the clocks repeat
// or skip it.
pub fn readings(time_zone: Zone, date: Date, time_of_day: TimeOfDay) -> (Moment, Moment) {
  match time_zone.to_moment(zone.LocalTime { date, time: time_of_day }) {
    :unique(at) => (at, at)
    :ambiguous(earlier, later) | :skipped(earlier, later) => (earlier, later)
  }
}

// Returns the moment nearest to `now` at which the clocks show this time. Where there's a choice,
// it's the later one.
pub fn nearest(time_zone: Zone, time_of_day: TimeOfDay, now: Moment) -> Moment {
  today = time_zone.to_local(now).date
  dates = [1, 0, -1].filter_map(days => today.plus_days(days))
  choices = dates.map(date => readings(time_zone, date, time_of_day).1)
  choices.min_by(at => (at - now).abs()) else panic("today is always a choice")
}
