// One meter's consumption between two days.
import time { Date }
import ./amounts { Amount }
import ./number { Number }
import ./totals { Total }

pub data BillingPeriod { from: Date, to: Date } where from < to

pub fn BillingPeriod.includes(self, day: Date) -> Bool { @from <= day <= @to }

// The highest rank among a day's totals, and their amount at that rank, unless they disagree.
data Choice { rank: (Bool, Int), amount: Amount? }

// A meter's totals. Only one is kept for each day, so that frequent captures take no more memory.
// The claims speak of all that were added.
pub type History { choices: Map<Date, Choice>, pub readonly totals: ProofOnly<List<Total>> }
  claim every day: Date { is_choice_for(@choices.get(day), day, @totals) }

pub fn History.new() -> History {
  claim result.totals.is_empty()

  History { choices: Map(), totals: proof_only([]) }
}

pub fn History.add(edit self, total: Total) {
  claim @totals == old @totals + [total]

  offered = Choice { rank: rank(total), amount: total.amount }
  edit choice = @choices.get_or_insert(total.stamp.day, offered)
  if offered.rank > choice.rank {
    choice = offered
  } else if offered.rank == choice.rank and offered.amount != choice.amount {
    choice.amount = none
  }

  @totals = proof_only(@totals + [total])
}

// Why there's no consumption.
pub type Problem =
  | fabrication_numbers_differ
  | no_total(Date)
  | disagreement(Date)
  | units_differ
  | went_down
  | went_down_on(Date)

pub Problem is Shown {
  fn text(self) -> Text {
    match self {
      :fabrication_numbers_differ => "the fabrication numbers differ"
      :no_total(day) => "no total for {day}"
      :disagreement(day) => "totals for {day} disagree"
      :units_differ => "the units differ"
      :went_down => "the total went down"
      :went_down_on(day) => "the total went down on {day}"
    }
  }
}

pub type Outcome = consumed(Number) | unknown(Problem)

// The start and the end are none if they aren't known, or their units differ.
pub data Balance { start: Amount?, end: Amount?, outcome: Outcome }
  where start is not some(first) or end is not some(last) or first.unit == last.unit,
    outcome is :unknown(_) or (start is not none and end is not none)

// The unit of all of its numbers, if it has any.
pub fn Balance.unit(self) -> Str? { @start?.unit else @end?.unit }

pub fn balance(history: History, period: BillingPeriod) -> Balance {
  spec totals = history.totals

  // A consumption is the last day's total minus the first day's, and is never negative.
  claim if result.outcome is :consumed(used) {
    (result.start, result.end) is (some(start), some(end))
      and is_total_for(start, period.from, totals)
      and is_total_for(end, period.to, totals)
      and start.unit == end.unit
      and used.is_difference(end.number, start.number)
      and used.coefficient.value() >= 0
  }

  // A meter whose total fell during the period gets no consumption.
  claim if result.outcome is :consumed(_) and result.start is some(start) {
    every day: Date { not falls_on(day, start.unit, period, totals) }
  }

  // Nothing is guessed: a figure that's shown was sent for that very day.
  claim if result.start is some(start) { was_sent(start, period.from, totals) }
  claim if result.end is some(end) { was_sent(end, period.to, totals) }

  // If both days have a total, only their units or a fall can stand in the way.
  claim every start: Amount, end: Amount, fall: Date? {
    if is_total_for(start, period.from, totals)
        and is_total_for(end, period.to, totals)
        and is_first_fall(fall, start.unit, period, totals) {
      is_balance_between(result, start, end, fall)
    }
  }

  // Otherwise the first day's problem comes first, and the other day's total is still shown.
  claim every problem: Problem {
    if is_problem_for(problem, period.from, totals) {
      result.outcome == :unknown(problem)
        and result.start is none
        and every end: Amount { (result.end == end) == is_total_for(end, period.to, totals) }
    }
  }

  claim every start: Amount, problem: Problem {
    if is_total_for(start, period.from, totals) and is_problem_for(problem, period.to, totals) {
      result.outcome == :unknown(problem) and result.start == start and result.end is none
    }
  }

  (first, last) = (history.total_for(period.from), history.total_for(period.to))
  match (first, last) {
    (:found(start), :found(end)) => between(start, end, history.first_fall(start.unit, period))
    (:found(start), :unknown(problem)) => Balance { start, end: none, outcome: :unknown(problem) }
    (:unknown(problem), :found(end)) => Balance { start: none, end, outcome: :unknown(problem) }
    (:unknown(problem), _) => Balance { start: none, end: none, outcome: :unknown(problem) }
  }
}

fn between(start: Amount, end: Amount, fall: Date?) -> Balance {
  claim is_balance_between(result, start, end, fall)

  if start.unit != end.unit {
    return Balance { start: none, end: none, outcome: :unknown(:units_differ) }
  }

  exact = end.number.minus(start.number)
  difference = exact.simplified()
  proof number.simplifying_keeps_difference(difference, exact, end.number, start.number)
  if difference.coefficient.sign() < 0 {
    return Balance { start, end, outcome: :unknown(:went_down) }
  }

  if fall is some(day) {
    return Balance { start, end, outcome: :unknown(:went_down_on(day)) }
  }

  Balance { start, end, outcome: :consumed(difference) }
}

type DayTotal = found(Amount) | unknown(Problem)

fn History.total_for(self, day: Date) -> DayTotal {
  claim match result {
    :found(amount) => is_total_for(amount, day, @totals)
    :unknown(problem) => is_problem_for(problem, day, @totals)
  }

  choice = @choices.get(day) else return :unknown(:no_total(day))
  if choice.amount is some(amount) { :found(amount) } else { :unknown(:disagreement(day)) }
}

// The first day of the period whose total in this unit is below an earlier one.
fn History.first_fall(self, unit: Str, period: BillingPeriod) -> Date? {
  claim is_first_fall(result, unit, period, @totals)

  prove every day: Date {
    falls_on(day, unit, period, @totals) == @falls_on(day, unit, period)
  } by {
    choices_show_every_fall(self, day, unit, period)
  }

  days = @choices.keys().sorted()
  prove every day: Date {
    if @falls_on(day, unit, period) { days.has(day) }
  }

  var highest: Number? = none
  for at, day in days {
    invariant every n in 0..at { not @falls_on(days[n], unit, period) }
    invariant highest is none or any n in 0..at { @compared(days[n], unit, period) == highest }
    invariant every n in 0..at {
      if @compared(days[n], unit, period) is some(earlier) {
        highest is some(top) and not top.is_below(earlier)
      }
    }

    total = @compared(day, unit, period) else continue
    if highest is some(top) {
      if total.is_less_than(top) {
        prove every n in 0..at { days[n] < day }
        prove @falls_on(day, unit, period)
        prove every other: Date {
          if @falls_on(other, unit, period) { day <= other }
        }

        return day
      }

      // A total that isn't below the highest so far isn't below any earlier one.
      prove every earlier: Number {
        if total.is_below(earlier) { top.is_below(earlier) }
      } by {
        number.below_is_an_order(total, top, earlier)
      }
    }

    highest = total
  }

  none
}

// The day's total, unless it's passed over.
fn History.compared(self, day: Date, unit: Str, period: BillingPeriod) -> Number? {
  :found(amount) = @total_for(day) else return none
  if period.includes(day) and amount.unit == unit { amount.number } else { none }
}

// A day's totals of the highest rank are the ones that are used. Saved ones all rank alike, and
// above every current one.
fn rank(total: Total) -> (Bool, Int) {
  if total.is_saved { (true, 0) } else { (false, total.stamp.second) }
}

spec fn is_choice_for(choice: Choice?, day: Date, totals: [Total]) -> Bool {
  chosen = choice else return is_problem_for(:no_total(day), day, totals)
  (any total in totals { total.stamp.day == day and rank(total) == chosen.rank })
    and (every total in totals {
      if total.stamp.day == day { rank(total) <= chosen.rank }
    })
    and if chosen.amount is some(amount) {
      every total in totals {
        if total.stamp.day == day and rank(total) == chosen.rank { total.amount == amount }
      }
    } else {
      any a in totals, b in totals {
        a.stamp.day == day
          and b.stamp.day == day
          and rank(a) == chosen.rank
          and rank(b) == chosen.rank
          and a.amount != b.amount
      }
    }
}

spec fn was_sent(amount: Amount, day: Date, totals: [Total]) -> Bool {
  any total in totals { total.amount == amount and total.stamp.day == day }
}

// A day's saved totals are used, or if it has none, its latest current ones.
spec fn is_used(total: Total, day: Date, totals: [Total]) -> Bool {
  total.stamp.day == day
    and (total.is_saved or every other in totals {
      if other.stamp.day == day {
        not other.is_saved and other.stamp.second <= total.stamp.second
      }
    })
}

spec fn is_total_for(amount: Amount, day: Date, totals: [Total]) -> Bool {
  (any total in totals { is_used(total, day, totals) }) and every total in totals {
    if is_used(total, day, totals) { total.amount == amount }
  }
}

spec fn is_problem_for(problem: Problem, day: Date, totals: [Total]) -> Bool {
  match problem {
    :no_total(named) => named == day and every total in totals { total.stamp.day != day }
    :disagreement(named) => named == day and any a in totals, b in totals {
      is_used(a, day, totals) and is_used(b, day, totals) and a.amount != b.amount
    }
    else => false
  }
}

// Whether it's the total that's chosen for one of the period's days, and has this unit.
spec fn is_compared(total: Total, unit: Str, period: BillingPeriod, totals: [Total]) -> Bool {
  period.from <= total.stamp.day <= period.to
    and total.amount.unit == unit
    and is_total_for(total.amount, total.stamp.day, totals)
}

// Whether this day's total is below that of any earlier day of the period.
spec fn falls_on(day: Date, unit: Str, period: BillingPeriod, totals: [Total]) -> Bool {
  any earlier in totals, later in totals {
    is_compared(earlier, unit, period, totals)
      and is_compared(later, unit, period, totals)
      and earlier.stamp.day < day
      and later.stamp.day == day
      and later.amount.number.is_below(earlier.amount.number)
  }
}

// The same as `falls_on`, once each day's total has been chosen.
spec fn History.falls_on(self, day: Date, unit: Str, period: BillingPeriod) -> Bool {
  @compared(day, unit, period) is some(later) and any other: Date {
    other < day and @compared(other, unit, period) is some(earlier) and later.is_below(earlier)
  }
}

spec fn is_first_fall(fall: Date?, unit: Str, period: BillingPeriod, totals: [Total]) -> Bool {
  (fall is not some(named) or falls_on(named, unit, period, totals)) and every day: Date {
    if falls_on(day, unit, period, totals) { fall is some(first) and first <= day }
  }
}

spec fn is_balance_between(balance: Balance, start: Amount, end: Amount, fall: Date?) -> Bool {
  if start.unit != end.unit {
    return (balance.start, balance.end, balance.outcome) is (none, none, :unknown(:units_differ))
  }

  balance.start == start
    and balance.end == end
    and if end.number.is_below(start.number) {
      balance.outcome is :unknown(:went_down)
    } else if fall is some(day) {
      balance.outcome == :unknown(:went_down_on(day))
    } else {
      balance.outcome is :consumed(used)
        and used.is_difference(end.number, start.number)
        and used.is_simplest()
        and used.coefficient.value() >= 0
    }
}

pub proof fn order_and_repeats_are_ignored(a: History, b: History, period: BillingPeriod) {
  require every total in a.totals { b.totals.has(total) },
    every total in b.totals { a.totals.has(total) }

  claim if balance(a, period) returns one and balance(b, period) returns other { one == other }

  same_totals_settle_a_day_alike(a, b, period.from)
  same_totals_settle_a_day_alike(a, b, period.to)
  if a.total_for(period.from) is :found(start) { same_totals_fall_alike(a, b, start.unit, period) }
}

proof fn same_totals_settle_a_day_alike(a: History, b: History, day: Date) {
  require every total in a.totals { b.totals.has(total) },
    every total in b.totals { a.totals.has(total) }

  claim a.total_for(day) == b.total_for(day)
}

proof fn same_totals_fall_alike(a: History, b: History, unit: Str, period: BillingPeriod) {
  require every total in a.totals { b.totals.has(total) },
    every total in b.totals { a.totals.has(total) }

  claim if a.first_fall(unit, period) returns one and b.first_fall(unit, period) returns other {
    one == other
  }

  prove every total: Total {
    is_compared(total, unit, period, a.totals) == is_compared(total, unit, period, b.totals)
  }

  prove every day: Date {
    falls_on(day, unit, period, a.totals) == falls_on(day, unit, period, b.totals)
  }
}

proof fn choices_show_every_fall(history: History, day: Date, unit: Str, period: BillingPeriod) {
  claim falls_on(day, unit, period, history.totals) == history.falls_on(day, unit, period)

  prove every total in history.totals {
    if is_compared(total, unit, period, history.totals) {
      history.compared(total.stamp.day, unit, period) == total.amount.number
    }
  }

  prove every other: Date {
    if history.compared(other, unit, period) is some(chosen) {
      any total in history.totals {
        is_compared(total, unit, period, history.totals)
          and total.stamp.day == other
          and total.amount.number == chosen
      }
    }
  }
}
