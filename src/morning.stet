// When a report is sent. The morning lasts from a set hour until noon, by the lab's clocks.
import settings
import time
import tzdata
import zone { LocalTime, Zone }

const noon = 12

pub type MorningHour = Int where 0 <= it < noon

pub data Morning { zone: Zone = Zone.new_utc(), starts: MorningHour = 7 }

pub fn Morning.from_settings() -> Morning {
  Morning {
    zone: settings.parsed("TIME_ZONE", name => tzdata.load(name), "a name such as Europe/Berlin")
      else Zone.new_utc(),
    starts: settings.int("MORNING_HOUR", 0, noon - 1) else 7,
  }
}

// The first moment of a morning that isn't before `ended_at`.
pub fn Morning.report_time(self, ended_at: Moment) -> Moment {
  local = @zone.to_local(ended_at)
  if @starts <= local.time.hour < noon { return ended_at }

  days_ahead = if local.time.hour < @starts { 0 } else { 1 }
  date = local.date.plus_days(days_ahead) else panic("the calendar has a tomorrow")
  start = time.TimeOfDay { hour: @starts, minute: 0, second: 0, ms: 0 }
  match @zone.to_moment(LocalTime { date, time: start }) {
    :unique(at) | :skipped(_, at) => at
    :ambiguous(first, second) => if first >= ended_at { first } else { second }
  }
}
