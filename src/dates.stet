// Day numbers, and the ends of the range that a Date can have.
import time

// The clocks count in day numbers. Dates are for what's read and shown.
pub type Day = time.DayNumber

pub const earliest_day: Day = -719_528  // 0000-01-01
pub const latest_day: Day = 2_932_896   // 9999-12-31

claim every day: Day { earliest_day <= day <= latest_day }
