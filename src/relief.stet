// The days that may be excused: closures, customs holds, refused returns and the day of discharge.
import time { Date }
import ./dates { Day }

pub type Weekday = monday | tuesday | wednesday | thursday | friday | saturday | sunday

pub data Calendar { closed_weekdays: List<Weekday> = [], closed_dates: Set<Date> = Set() }

// A file may list a date twice, which a Set's reader would refuse.
pub data ListedCalendar { closed_weekdays: List<Weekday> = [], closed_dates: List<Date> = [] }

pub Calendar is StandIn {
  fn stand_in(self) -> ListedCalendar {
    ListedCalendar { closed_weekdays: @closed_weekdays, closed_dates: @closed_dates.keys() }
  }

  fn from_stand_in(take listed: ListedCalendar) -> Calendar? {
    Calendar { closed_weekdays: listed.closed_weekdays, closed_dates: Set.of(listed.closed_dates) }
  }
}

// The spec functions here say what the records mean, for claims. They share nothing with the code,
// so that one slip can't change both.
pub spec fn Calendar.closes(self, day: Day) -> Bool {
  @closed_weekdays.has(weekday_of(day)) or @closed_dates.has(Date.from_day_number(day))
}

// Day 0, which is 1970-01-01, was a Thursday.
spec fn weekday_of(day: Day) -> Weekday {
  match Int(day).floor_mod(7) {
    0 => :thursday
    1 => :friday
    2 => :saturday
    3 => :sunday
    4 => :monday
    5 => :tuesday
    else => :wednesday
  }
}

pub fn Calendar.is_closed(self, day: Day) -> Bool {
  claim result == @closes(day)

  date = Date.from_day_number(day)
  @closed_weekdays.has(Weekday.all[date.weekday() - 1]) or @closed_dates.has(date)
}

// A customs hold covers both of its ends. One with no `last` hasn't been released yet.
pub data HeldDays { first: Day, last: Day? }

// All that's on record for one container. The records may overlap, and are in any order.
pub data Relief {
  calendar: read Calendar,
  holds: [HeldDays],
  refusals: [Day],
  excused_discharge: Day? = none,  // the day of discharge, if the terms excuse it
}

pub spec fn Relief.has_hold_on(self, day: Day) -> Bool {
  any hold in @holds { hold.first <= day <= (hold.last else day) }
}

pub fn Relief.is_held(self, day: Day) -> Bool {
  claim result == @has_hold_on(day)

  @holds.any(hold => hold.first <= day and not (hold.last is some(last) and last < day))
}
