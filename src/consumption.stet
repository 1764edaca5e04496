// One meter's consumption between two days.
import time { Date }
import ./number { Number }
import ./totals { Amount, Total }

pub data BillingPeriod { from: Date, to: Date } where from < to

// Why there's no consumption.
pub type Problem = no_total(Date) | disagreement(Date) | units_differ | went_down

pub Problem is Shown {
  fn text(self) -> Text {
    match self {
      :no_total(day) => "no total for {day}"
      :disagreement(day) => "totals for {day} disagree"
      :units_differ => "the units differ"
      :went_down => "the total went down"
    }
  }
}

pub type Outcome = consumed(Number) | unknown(Problem)

// The start and the end are none if they aren't known, or their units differ.
pub data Balance { start: Amount?, end: Amount?, outcome: Outcome }

pub fn balance(totals: [Total], period: BillingPeriod) -> Balance {
  (first, last) = (total_for(period.from, totals), total_for(period.to, totals))
  match (first, last) {
    (:found(start), :found(end)) => between(start, end)
    (:found(start), :unknown(problem)) => Balance { start, end: none, outcome: :unknown(problem) }
    (:unknown(problem), :found(end)) => Balance { start: none, end, outcome: :unknown(problem) }
    (:unknown(problem), _) => Balance { start: none, end: none, outcome: :unknown(problem) }
  }
}

fn between(start: Amount, end: Amount) -> Balance {
  if start.unit != end.unit {
    return Balance { start: none, end: none, outcome: :unknown(:units_differ) }
  }

  difference = end.number.minus(start.number).simplified()
  if difference.coefficient.negative {
    return Balance { start, end, outcome: :unknown(:went_down) }
  }

  Balance { start, end, outcome: :consumed(difference) }
}

type DayTotal = found(Amount) | unknown(Problem)

fn total_for(day: Date, totals: [Total]) -> DayTotal {
  of_day = totals.filter(total => total.stamp.day == day)
  best = of_day.max_by(total => rank(total)) else return :unknown(:no_total(day))
  agree = of_day.all(total => rank(total) != rank(best) or total.amount == best.amount)
  if agree { :found(best.amount) } else { :unknown(:disagreement(day)) }
}

// A day's totals of the highest rank are the ones that are used. Saved ones all rank alike, and
// above every current one.
fn rank(total: Total) -> (Bool, Int) {
  if total.is_saved { (true, 0) } else { (false, total.stamp.second) }
}
