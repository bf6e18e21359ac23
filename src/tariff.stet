// A tariff: some free days, and then a ladder of daily rates.

pub type Money = Decimal(2)

// Ten billion a day is the roundest limit at which a bill for every day of the calendar still fits
// in a Money.
pub const highest_rate: Money = 10_000_000_000

pub type Rate = Money where 0 <= it <= highest_rate

pub type DayCount = Int where 0 <= it

// A tier lasts until the next one starts. `from_day` counts charged days only, starting at 1.
pub data Tier { from_day: Int, rate: Rate }

pub type Tiers = List<Tier>
  where it.size > 0 and it[0].from_day == 1, "must start with a tier from day 1",
    every i in 1..it.size { it[i - 1].from_day < it[i].from_day },
    "must be in rising order of from_day"

// What a tariff does with days of one kind, such as those when the terminal is closed.
pub type Treatment = counted | excused_in_free_time | excused

pub data Tariff {
  free_days: DayCount,
  tiers: Tiers,
  closed_days: Treatment = :excused,
  held_days: Treatment = :excused,
}

pub table Treatment.excuses(self, has_free_time: Bool) -> Bool {
  :counted              | _ => false
  :excused_in_free_time | _ => has_free_time
  :excused              | _ => true
}

// The same rule, for claims. It's kept apart so that a slip in the table can't change them too.
pub spec fn Treatment.relieves(self, has_free_time: Bool) -> Bool {
  self is :excused or (self is :excused_in_free_time and has_free_time)
}

pub spec fn Tariff.is_in_tier(self, nth: Int, tier: Int) -> Bool {
  0 <= tier < @tiers.size
    and @tiers[tier].from_day <= nth
    and every later in tier + 1..@tiers.size { nth < @tiers[later].from_day }
}

// Returns the index of the tier that the nth charged day falls in.
pub fn Tariff.tier_of(self, nth: Int) -> Size {
  require nth >= 1
  claim @is_in_tier(nth, result)

  @tiers.find_last_where(tier => tier.from_day <= nth) else panic("the first tier starts at day 1")
}
