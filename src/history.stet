// Chooses one meter's total for each day, and finds where those totals fall.
import time { Date }
import ./amounts { Amount }
import ./billing_period { BillingPeriod }
import ./number { Number }
import ./totals { Total }

// What a day's totals come to.
pub type DayTotal = found(Amount) | missing | disagreement

pub fn DayTotal.amount(self) -> Amount? {
  if self is :found(amount) { amount } else { none }
}

// A day's totals of the highest rank are the ones that are used. Saved ones all rank alike, and
// above every current one. Current ones rank by their time.
data Rank { is_saved: Bool, second: Int }

Rank is Ordered

fn rank(total: Total) -> Rank {
  Rank { is_saved: total.is_saved, second: if total.is_saved { 0 } else { total.stamp.second } }
}

// The highest rank among a day's totals, and what those of that rank come to.
data Choice { rank: Rank, total: DayTotal }

// A meter's totals. Only one is kept for each day, so that frequent captures take no more memory.
// The claims speak of all that were added.
pub type History { choices: Map<Date, Choice>, pub readonly totals: ProofOnly<List<Total>> }
  claim every day: Date { is_choice_for(@choices.get(day), day, @totals) }

pub fn History.new() -> History {
  claim result.totals.is_empty()

  History { choices: Map(), totals: proof_only([]) }
}

pub fn History.add(edit self, total: Total) {
  claim @totals == old @totals + [total]

  offered = Choice { rank: rank(total), total: :found(total.amount) }
  edit choice = @choices.get_or_insert(total.stamp.day, offered)
  if offered.rank > choice.rank {
    choice = offered
  } else if offered.rank == choice.rank and offered.total != choice.total {
    choice.total = :disagreement
  }

  @totals = proof_only(@totals + [total])
}

pub fn History.total_for(self, day: Date) -> DayTotal {
  claim match result {
    :found(amount) => is_total_for(amount, day, @totals)
    :missing => is_missing(day, @totals)
    :disagreement => disagree_on(day, @totals)
  }

  choice = @choices.get(day) else return :missing
  choice.total
}

// The first day of the period whose total in this unit is below an earlier one.
pub fn History.first_fall(self, unit: Str, period: BillingPeriod) -> Date? {
  claim is_first_fall(result, unit, period, @totals)

  prove every day: Date {
    falls_on(day, unit, period, @totals) == @falls_on(day, unit, period)
  } by {
    choices_show_every_fall(self, day, unit, period)
  }

  days = @choices.keys().sorted()
  prove every day: Date {
    if @falls_on(day, unit, period) { days.has(day) }
  }

  var highest: Number? = none
  for at, day in days {
    invariant every n in 0..at { not @falls_on(days[n], unit, period) }
    invariant highest is none
      or any n in 0..at { @comparable_number(days[n], unit, period) == highest }
    invariant every n in 0..at {
      if @comparable_number(days[n], unit, period) is some(earlier) {
        highest is some(top) and not top.is_below(earlier)
      }
    }

    total = @comparable_number(day, unit, period) else continue
    if highest is some(top) {
      if total.is_less_than(top) {
        prove every n in 0..at { days[n] < day }
        prove @falls_on(day, unit, period)
        prove every other: Date {
          if @falls_on(other, unit, period) { day <= other }
        }

        return day
      }

      // A total that isn't below the highest so far isn't below any earlier one.
      prove every earlier: Number {
        if total.is_below(earlier) { top.is_below(earlier) }
      } by {
        number.below_is_an_order(total, top, earlier)
      }
    }

    highest = total
  }

  none
}

// The number of a day's total, or none if the search for a fall passes over that day: it's outside
// the period, it has no total, its totals disagree, or their unit is another.
fn History.comparable_number(self, day: Date, unit: Str, period: BillingPeriod) -> Number? {
  :found(amount) = @total_for(day) else return none
  if period.includes(day) and amount.unit == unit { amount.number } else { none }
}

spec fn is_choice_for(choice: Choice?, day: Date, totals: [Total]) -> Bool {
  chosen = choice else return is_missing(day, totals)
  (any total in totals { total.stamp.day == day and rank(total) == chosen.rank })
    and (every total in totals {
      if total.stamp.day == day { rank(total) <= chosen.rank }
    })
    and match chosen.total {
      :found(amount) => every total in totals {
        if total.stamp.day == day and rank(total) == chosen.rank { total.amount == amount }
      }
      :missing => false
      :disagreement => any a in totals, b in totals {
        a.stamp.day == day
          and b.stamp.day == day
          and rank(a) == chosen.rank
          and rank(b) == chosen.rank
          and a.amount != b.amount
      }
    }
}

// A day's saved totals are used, or if it has none, its latest current ones.
spec fn is_used(total: Total, day: Date, totals: [Total]) -> Bool {
  total.stamp.day == day
    and (total.is_saved or every other in totals {
      if other.stamp.day == day {
        not other.is_saved and other.stamp.second <= total.stamp.second
      }
    })
}

pub spec fn is_total_for(amount: Amount, day: Date, totals: [Total]) -> Bool {
  (any total in totals { is_used(total, day, totals) }) and every total in totals {
    if is_used(total, day, totals) { total.amount == amount }
  }
}

pub spec fn is_missing(day: Date, totals: [Total]) -> Bool {
  every total in totals { total.stamp.day != day }
}

pub spec fn disagree_on(day: Date, totals: [Total]) -> Bool {
  any a in totals, b in totals {
    is_used(a, day, totals) and is_used(b, day, totals) and a.amount != b.amount
  }
}

// Whether it's the total that's chosen for one of the period's days, and has this unit.
spec fn is_compared(total: Total, unit: Str, period: BillingPeriod, totals: [Total]) -> Bool {
  period.from <= total.stamp.day <= period.to
    and total.amount.unit == unit
    and is_total_for(total.amount, total.stamp.day, totals)
}

// Whether this day's total is below that of any earlier day of the period.
pub spec fn falls_on(day: Date, unit: Str, period: BillingPeriod, totals: [Total]) -> Bool {
  any earlier in totals, later in totals {
    is_compared(earlier, unit, period, totals)
      and is_compared(later, unit, period, totals)
      and earlier.stamp.day < day
      and later.stamp.day == day
      and later.amount.number.is_below(earlier.amount.number)
  }
}

// The same as `falls_on`, once each day's total has been chosen.
spec fn History.falls_on(self, day: Date, unit: Str, period: BillingPeriod) -> Bool {
  @comparable_number(day, unit, period) is some(later) and any other: Date {
    other < day
      and @comparable_number(other, unit, period) is some(earlier)
      and later.is_below(earlier)
  }
}

pub spec fn is_first_fall(fall: Date?, unit: Str, period: BillingPeriod, totals: [Total]) -> Bool {
  (fall is not some(named) or falls_on(named, unit, period, totals)) and every day: Date {
    if falls_on(day, unit, period, totals) { fall is some(first) and first <= day }
  }
}

pub proof fn same_totals_settle_a_day_alike(a: History, b: History, day: Date) {
  require every total in a.totals { b.totals.has(total) },
    every total in b.totals { a.totals.has(total) }

  claim a.total_for(day) == b.total_for(day)
}

pub proof fn same_totals_fall_alike(a: History, b: History, unit: Str, period: BillingPeriod) {
  require every total in a.totals { b.totals.has(total) },
    every total in b.totals { a.totals.has(total) }

  claim if a.first_fall(unit, period) returns one and b.first_fall(unit, period) returns other {
    one == other
  }

  prove every total: Total {
    is_compared(total, unit, period, a.totals) == is_compared(total, unit, period, b.totals)
  }

  prove every day: Date {
    falls_on(day, unit, period, a.totals) == falls_on(day, unit, period, b.totals)
  }
}

proof fn choices_show_every_fall(history: History, day: Date, unit: Str, period: BillingPeriod) {
  claim falls_on(day, unit, period, history.totals) == history.falls_on(day, unit, period)

  // Each total that's compared is its day's choice.
  prove every total in history.totals {
    if is_compared(total, unit, period, history.totals) {
      history.comparable_number(total.stamp.day, unit, period) == total.amount.number
    }
  }

  // And each day's choice is a total that's compared.
  prove every other: Date {
    if history.comparable_number(other, unit, period) is some(chosen) {
      any total in history.totals {
        is_compared(total, unit, period, history.totals)
          and total.stamp.day == other
          and total.amount.number == chosen
      }
    }
  }
}
