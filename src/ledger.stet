// Gathers what each meter's telegrams say about a billing period.
import ./billing_period { BillingPeriod }
import ./consumption { Balance }
import ./fabrication
import ./header
import ./history { History }
import ./telegram { Telegram }
import ./totals { Total }

pub data Meter { id: Text, manufacturer: Text, medium: Text }

Meter is Ordered

// Only the period's days are in the history. The other two fields come from telegrams of any day.
type Account {
  history: History = History(),
  fabrication_numbers: Set<Text> = Set(),
  has_bad_status: Bool = false,
}

// Whether several meters have sent telegrams under this one's number.
fn Account.is_shared(self) -> Bool {
  claim result == any one in @fabrication_numbers, other in @fabrication_numbers { one != other }

  @fabrication_numbers.size > 1
}

pub type Ledger { pub readonly period: BillingPeriod, accounts: Map<Meter, Account> }

pub fn Ledger.new(period: BillingPeriod) -> Ledger { Ledger { period, accounts: Map() } }

pub fn Ledger.add(edit self, telegram: Telegram) {
  claim @period == old @period
  claim every owner: Meter {
    @accounts.has(owner) == ((old @accounts).has(owner) or owner.sent(telegram))
  }

  // The period's totals go to the meter that sent them and to no other, and none is lost.
  claim every owner: Meter, total: Total {
    @holds(owner, total)
      == ((old self).holds(owner, total)
        or (owner.sent(telegram)
          and totals.of(telegram).has(total)
          and @period.from <= total.stamp.day <= @period.to))
  }

  claim every owner: Meter {
    @has_bad_status(owner)
      == ((old self).has_bad_status(owner)
        or (owner.sent(telegram) and telegram.header.status != 0))
  }

  claim every owner: Meter, number: Text {
    @has_fabrication_number(owner, number)
      == ((old self).has_fabrication_number(owner, number)
        or (owner.sent(telegram) and fabrication.number_in(telegram) == number))
  }

  sender = telegram.header
  meter = Meter {
    id: sender.id,
    manufacturer: sender.manufacturer,
    medium: header.medium_name(sender.medium),
  }

  kept = totals.of(telegram).filter(total => @period.includes(total.stamp.day))
  edit account = @accounts.get_or_insert(meter, Account {})
  if sender.status != 0 { account.has_bad_status = true }
  if fabrication.number_in(telegram) is some(number) { account.fabrication_numbers.add(number) }
  spec before = account.history.totals
  for at, total in kept {
    invariant account.history.totals == before + kept[..at]

    account.history.add(total)
  }
}

pub data Row { meter: Meter, balance: Balance, has_bad_status: Bool }

pub fn Ledger.rows(self) -> List<Row> {
  claim result.map(row => row.meter) == @accounts.keys().sorted()

  // A row is worked out from its own meter's account alone.
  claim every row in result {
    @accounts.get(row.meter) is some(own)
      and row.has_bad_status == own.has_bad_status
      and if own.is_shared() {
        row.balance
          is Balance { start: none, end: none, outcome: :unknown(:fabrication_numbers_differ) }
      } else {
        row.balance == consumption.balance(own.history, @period)
      }
  }

  @accounts.keys().sorted().map(meter => {
    account = @accounts[meter]
    balance = if account.is_shared() {
      Balance { start: none, end: none, outcome: :unknown(:fabrication_numbers_differ) }
    } else {
      consumption.balance(account.history, @period)
    }

    Row { meter, balance, has_bad_status: account.has_bad_status }
  })
}

spec fn Meter.sent(self, telegram: Telegram) -> Bool {
  @id == telegram.header.id
    and @manufacturer == telegram.header.manufacturer
    and @medium == header.medium_name(telegram.header.medium)
}

spec fn Ledger.holds(self, meter: Meter, total: Total) -> Bool {
  @accounts.get(meter) is some(account) and account.history.totals.has(total)
}

spec fn Ledger.has_bad_status(self, meter: Meter) -> Bool {
  @accounts.get(meter) is some(account) and account.has_bad_status
}

spec fn Ledger.has_fabrication_number(self, meter: Meter, number: Str) -> Bool {
  @accounts.get(meter) is some(account) and account.fabrication_numbers.has(number)
}
