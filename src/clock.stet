// One clock, which goes through a run of days and says whether each is free, excused or charged.
import ./dates { Day }
import ./relief { Relief }
import ./tariff { Tariff }

pub type Excuse = return_refused | customs_hold | terminal_closed | discharge_day

// `tier` is an index into the tariff's tiers.
pub type Status = free | excused(Excuse) | charged(tier: Size)

pub data Entry { day: Day, status: Status }

// A free day or a charged one moves the clock on. An excused day leaves it where it was.
pub fn Entry.counts(self) -> Bool {
  claim result == (@status is :free | :charged(_))

  @status is not :excused(_)
}

// Says whether `entry` has the right status, on a clock that has counted `counted` days before it.
pub spec fn is_right(entry: Entry, tariff: Tariff, relief: Relief, counted: Int) -> Bool {
  has_free_time = counted < tariff.free_days
  nth = counted - tariff.free_days + 1
  is_refused = relief.refusals.has(entry.day)
  is_held = relief.has_hold_on(entry.day) and tariff.held_days.relieves(has_free_time)
  is_closed = relief.calendar.closes(entry.day) and tariff.closed_days.relieves(has_free_time)
  is_discharge = relief.excused_discharge == entry.day
  is_excused = is_refused or is_held or is_closed or is_discharge

  match entry.status {
    :excused(:return_refused) => is_refused
    :excused(:customs_hold) => is_held and not is_refused
    :excused(:terminal_closed) => is_closed and not is_held and not is_refused
    :excused(:discharge_day) => is_discharge and not is_closed and not is_held and not is_refused
    :free => not is_excused and has_free_time
    :charged(tier) => not is_excused and not has_free_time and tariff.is_in_tier(nth, tier)
  }
}

// Says whether all the entries are right, on a clock that had counted `start` days already.
pub spec fn are_right(entries: [Entry], tariff: Tariff, relief: Relief, start: Int) -> Bool {
  every i, entry in entries {
    is_right(entry, tariff, relief, start + entries[..i].count(earlier => earlier.counts()))
  }
}

// Runs a clock from the day `first` up to but not including `end`. It has counted `start` days
// already, which is how one allowance is shared by two clocks.
pub fn run(tariff: Tariff, relief: Relief, first: Int, end: Int, start: Size) -> List<Entry> {
  require first <= end
  claim result.size == end - first
  claim every i, entry in result { entry.day == first + i }
  claim are_right(result, tariff, relief, start)

  var entries = List<Entry>(), counted: Int = start
  for day in first..end {
    entry = Entry { day, status: status_of(day, tariff, relief, counted) }
    if entry.counts() { counted += 1 }
    entries.push(entry)
  }

  entries
}

fn status_of(day: Day, tariff: Tariff, relief: Relief, counted: Int) -> Status {
  claim is_right(Entry { day, status: result }, tariff, relief, counted)

  has_free_time = counted < tariff.free_days
  if relief.refusals.has(day) {
    :excused(:return_refused)
  } else if tariff.held_days.excuses(has_free_time) and relief.is_held(day) {
    :excused(:customs_hold)
  } else if tariff.closed_days.excuses(has_free_time) and relief.calendar.is_closed(day) {
    :excused(:terminal_closed)
  } else if relief.excused_discharge == day {
    :excused(:discharge_day)
  } else if has_free_time {
    :free
  } else {
    :charged(tariff.tier_of(counted - tariff.free_days + 1))
  }
}
