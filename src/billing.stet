// Makes one meter's bill. Its note is the first that applies, and all of them are decided here, in
// this order:
// 1. `Bill.new`: the fabrication numbers differ.
// 2. `balance`: the first day, and then the last, has no total or has totals that disagree.
// 3. `between`: the units differ, the end is below the start, or the total fell on some day.
// 4. `Bill.note`: the meter's status isn't ok. Only this one leaves the consumption standing.
import time { Date }
import ./amounts { Amount }
import ./billing_period { BillingPeriod }
import ./history { History, disagree_on, falls_on, is_first_fall, is_missing, is_total_for }
import ./number { Number }
import ./totals { Total }

pub data Meter { id: Text, manufacturer: Text, medium: Text }

Meter is Ordered

// What a meter's telegrams said. Only the period's days are in the history. The other two fields
// come from telegrams of any day.
pub data Account {
  history: History = History(),
  fabrication_numbers: Set<Text> = Set(),
  has_bad_status: Bool = false,
}

// Whether several meters have sent telegrams under this one's number.
pub fn Account.is_shared(self) -> Bool {
  claim result == any one in @fabrication_numbers, other in @fabrication_numbers { one != other }

  @fabrication_numbers.size > 1
}

pub data Bill { meter: Meter, balance: Balance, has_bad_status: Bool }

pub fn Bill.new(meter: Meter, account: Account, period: BillingPeriod) -> Bill {
  figures = if account.is_shared() {
    Balance { start: none, end: none, outcome: :unknown(:fabrication_numbers_differ) }
  } else {
    balance(account.history, period)
  }

  Bill { meter, balance: figures, has_bad_status: account.has_bad_status }
}

pub fn Bill.note(self) -> Text? {
  match @balance.outcome {
    :unknown(problem) => problem.text()
    :consumed(_) => if @has_bad_status { "check the meter's status" } else { none }
  }
}

// Why there's no consumption.
pub type Problem =
  | fabrication_numbers_differ
  | no_total(Date)
  | disagreement(Date)
  | units_differ
  | went_down
  | went_down_on(Date)

pub Problem is Shown {
  fn text(self) -> Text {
    match self {
      :fabrication_numbers_differ => "the fabrication numbers differ"
      :no_total(day) => "no total for {day}"
      :disagreement(day) => "totals for {day} disagree"
      :units_differ => "the units differ"
      :went_down => "the total went down"
      :went_down_on(day) => "the total went down on {day}"
    }
  }
}

pub type Outcome = consumed(Number) | unknown(Problem)

// The start and the end are none if they aren't known, or their units differ.
pub data Balance { start: Amount?, end: Amount?, outcome: Outcome }
  where start is not some(first) or end is not some(last) or first.unit == last.unit,
    outcome is :unknown(_) or (start is not none and end is not none)

// The unit of all of its numbers, if it has any.
pub fn Balance.unit(self) -> Str? { @start?.unit else @end?.unit }

pub fn balance(history: History, period: BillingPeriod) -> Balance {
  spec totals = history.totals

  // A consumption is the last day's total minus the first day's, and is never negative.
  claim if result.outcome is :consumed(used) {
    (result.start, result.end) is (some(start), some(end))
      and is_total_for(start, period.from, totals)
      and is_total_for(end, period.to, totals)
      and start.unit == end.unit
      and used.is_difference(end.number, start.number)
      and used.coefficient.value() >= 0
  }

  // A meter whose total fell during the period gets no consumption.
  claim if result.outcome is :consumed(_) and result.start is some(start) {
    every day: Date { not falls_on(day, start.unit, period, totals) }
  }

  // Nothing is guessed: a figure that's shown was sent for that very day.
  claim if result.start is some(start) { was_sent(start, period.from, totals) }
  claim if result.end is some(end) { was_sent(end, period.to, totals) }

  // If both days have a total, only their units or a fall can stand in the way.
  claim every start: Amount, end: Amount, fall: Date? {
    if is_total_for(start, period.from, totals)
        and is_total_for(end, period.to, totals)
        and is_first_fall(fall, start.unit, period, totals) {
      is_balance_between(result, start, end, fall)
    }
  }

  // Otherwise the first day's problem comes first, and the other day's total is still shown.
  claim every problem: Problem {
    if is_problem_for(problem, period.from, totals) {
      result.outcome == :unknown(problem)
        and result.start is none
        and every end: Amount { (result.end == end) == is_total_for(end, period.to, totals) }
    }
  }

  claim every start: Amount, problem: Problem {
    if is_total_for(start, period.from, totals) and is_problem_for(problem, period.to, totals) {
      result.outcome == :unknown(problem) and result.start == start and result.end is none
    }
  }

  (first, last) = (history.total_for(period.from), history.total_for(period.to))
  problem: Problem = match (first, last) {
    (:missing, _) => :no_total(period.from)
    (:disagreement, _) => :disagreement(period.from)
    (_, :missing) => :no_total(period.to)
    (_, :disagreement) => :disagreement(period.to)
    (:found(start), :found(end)) =>
      return between(start, end, history.first_fall(start.unit, period))
  }

  Balance { start: first.amount(), end: last.amount(), outcome: :unknown(problem) }
}

fn between(start: Amount, end: Amount, fall: Date?) -> Balance {
  claim is_balance_between(result, start, end, fall)

  if start.unit != end.unit {
    return Balance { start: none, end: none, outcome: :unknown(:units_differ) }
  }

  exact = end.number.minus(start.number)
  difference = exact.simplified()
  proof number.simplifying_keeps_difference(difference, exact, end.number, start.number)
  if difference.coefficient.sign() < 0 {
    return Balance { start, end, outcome: :unknown(:went_down) }
  }

  if fall is some(day) {
    return Balance { start, end, outcome: :unknown(:went_down_on(day)) }
  }

  Balance { start, end, outcome: :consumed(difference) }
}

spec fn was_sent(amount: Amount, day: Date, totals: [Total]) -> Bool {
  any total in totals { total.amount == amount and total.stamp.day == day }
}

spec fn is_problem_for(problem: Problem, day: Date, totals: [Total]) -> Bool {
  match problem {
    :no_total(named) => named == day and is_missing(day, totals)
    :disagreement(named) => named == day and disagree_on(day, totals)
    else => false
  }
}

spec fn is_balance_between(balance: Balance, start: Amount, end: Amount, fall: Date?) -> Bool {
  if start.unit != end.unit {
    return (balance.start, balance.end, balance.outcome) is (none, none, :unknown(:units_differ))
  }

  balance.start == start
    and balance.end == end
    and if end.number.is_below(start.number) {
      balance.outcome is :unknown(:went_down)
    } else if fall is some(day) {
      balance.outcome == :unknown(:went_down_on(day))
    } else {
      balance.outcome is :consumed(used)
        and used.is_difference(end.number, start.number)
        and used.is_simplest()
        and used.coefficient.value() >= 0
    }
}

pub proof fn order_and_repeats_are_ignored(a: History, b: History, period: BillingPeriod) {
  require every total in a.totals { b.totals.has(total) },
    every total in b.totals { a.totals.has(total) }

  claim if balance(a, period) returns one and balance(b, period) returns other { one == other }

  history.same_totals_settle_a_day_alike(a, b, period.from)
  history.same_totals_settle_a_day_alike(a, b, period.to)
  if a.total_for(period.from) is :found(start) {
    history.same_totals_fall_alike(a, b, start.unit, period)
  }
}
