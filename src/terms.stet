// A contract's terms: the tariff of each clock, and how the days of discharge and gate-out count.
import ./tariff { Tariff }

// Inside is demurrage, and outside is detention.
pub type Side = inside | outside

pub data SeparateTariffs { inside: Tariff, outside: Tariff }

// With a shared tariff, the outside clock carries on from where the inside one stopped.
pub type FreeTime = separate(SeparateTariffs) | shared(Tariff)

pub type DischargeDay = counted | excused

pub data Terms {
  free_time: FreeTime,
  gate_out_day: Side = :inside,
  discharge_day: DischargeDay = :counted,
}

pub fn Terms.tariff(self, side: Side) -> read Tariff {
  claim match @free_time {
    :shared(tariff) => result == tariff
    :separate(both) => result == if side is :inside { both.inside } else { both.outside }
  }

  match @free_time {
    :shared(tariff) => tariff
    :separate(SeparateTariffs { inside, outside }) => if side is :inside { inside } else { outside }
  }
}
