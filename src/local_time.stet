// Times as the production's clocks show them.
import zone { Zone }

pub fn show(time_zone: Zone, time: Moment) -> Text { time_zone.format("%a %F %H:%M %Z", time) }
