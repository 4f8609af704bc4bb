// When night falls in the kitchens.
import settings

pub type Period = Int where 1 <= it <= 86_400
pub type Hour = Int where 0 <= it < 24

// Nights are `every_seconds` apart, counted from `hour` UTC.
pub data Schedule { every_seconds: Period, hour: Hour }

pub fn from_settings() -> Schedule {
  Schedule {
    every_seconds: settings.int("NIGHT_EVERY_SECONDS", 1, 86_400) else 86_400,
    hour: settings.int("NIGHT_HOUR", 0, 23) else 2,
  }
}

pub fn Schedule.next_night(self, now: Moment) -> Moment {
  claim now < result and result.seconds() <= now.seconds() + @every_seconds

  since_last = (now.seconds() - 3_600 * @hour).floor_mod(@every_seconds)
  Moment.from_seconds(now.seconds() - since_last + @every_seconds)
}
