// The days that changes fall on, by the keeper's own clock.
import json { Json }
import time { Date }
import tzdata
import zone

// These limits leave room for the longest plan before the calendar ends, in the year 9999.
pub type FirstDay = Date where it.year <= 9000, "is too far away"
pub type DaysBetween = Int where 1 <= it <= 365

// How many times `days_between` a catch-up change comes after the one before it.
pub type Gaps = Int where 1 <= it <= 364

pub type ZoneName = Text
  where tzdata.tzif(it) is not none, "isn't a time zone, such as Europe/London"

pub data Calendar is Json {
  first_day: FirstDay,
  days_between: DaysBetween,
  time_zone: Text,
  tested_on: Date? = none,  // The day of the readings. The oldest plans don't have one.
}

// No two dates are further apart than this.
pub type Days = Int where 0 <= it <= 3_652_425

// The longest wait is for an upkeep change that has no catch-up before it.
pub type DaysWaited = Int where 0 <= it <= 3_652_425 + 365

// How long nitrate has to build up before each change. Where none does, the defaults will do.
pub data Timing { days_to_first: Days = 0, days_between: DaysBetween = 1 }

pub fn Calendar.timing(self) -> Timing {
  tested_on = @tested_on else panic("a tank with build-up has a day of its readings")
  Timing {
    days_to_first: @first_day.day_number() - tested_on.day_number(),
    days_between: @days_between,
  }
}

// The date this many days after the first day.
pub fn Calendar.day_at(self, days: Int) -> Date {
  @first_day.plus_days(days) else panic("a plan ends before the year 9999")
}

const reminder_time = time.TimeOfDay { hour: 8, minute: 0, second: 0, ms: 0 }

// When the keeper is reminded of a change on that day.
pub fn Calendar.reminder_on(self, day: Date) -> Moment {
  match zone_named(@time_zone).to_moment(zone.LocalTime { date: day, time: reminder_time }) {
    :unique(moment) | :ambiguous(moment, _) | :skipped(_, moment) => moment
  }
}

pub fn today_in(time_zone: Str, now: Moment) -> Date { zone_named(time_zone).to_local(now).date }

fn zone_named(name: Str) -> zone.Zone {
  tzdata.load(name) else panic("a zone's name is checked as it comes in")
}
