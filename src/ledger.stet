// Gathers what each meter's telegrams say about a billing period.
import ./consumption { Balance, BillingPeriod }
import ./header
import ./telegram { Telegram }
import ./totals { Total }

pub data Meter { id: Text, manufacturer: Text, medium: Text }

Meter is Ordered

// Only the totals of the period's two days are kept, and each just once, so that a year of captures
// takes little memory.
type Account { totals: Set<Total> = Set(), has_bad_status: Bool = false }

pub type Ledger { pub readonly period: BillingPeriod, accounts: Map<Meter, Account> }

pub fn Ledger.new(period: BillingPeriod) -> Ledger { Ledger { period, accounts: Map() } }

pub fn Ledger.add(edit self, telegram: Telegram) {
  sender = telegram.header
  meter = Meter {
    id: sender.id,
    manufacturer: sender.manufacturer,
    medium: header.medium_name(sender.medium),
  }

  edit account = @accounts.get_or_insert(meter, Account {})
  if sender.status != 0 { account.has_bad_status = true }
  for total in totals.of(telegram) {
    if total.stamp.day == @period.from or total.stamp.day == @period.to {
      account.totals.add(total)
    }
  }
}

pub data Row { meter: Meter, balance: Balance, has_bad_status: Bool }

pub fn Ledger.rows(self) -> List<Row> {
  @accounts.keys().sorted().map(meter => {
    account = @accounts[meter]
    balance = consumption.balance(account.totals.keys(), @period)
    Row { meter, balance, has_bad_status: account.has_bad_status }
  })
}
