// Gathers what each meter's telegrams say about a billing period.
import ./billing { Account, Balance, Bill, Meter }
import ./billing_period { BillingPeriod }
import ./capture { Verdict }
import ./fabrication
import ./header
import ./hex
import ./readings_output { Format }  // Only a claim uses this.
import ./telegram { Telegram }
import ./totals { Total }
import ./unit_table { UnitTable }

pub type Ledger { pub readonly period: BillingPeriod, accounts: Map<Meter, Account> }

pub fn Ledger.new(period: BillingPeriod) -> Ledger { Ledger { period, accounts: Map() } }

// Adds the line's telegram, if it has one that can be decoded.
pub fn Ledger.add_line(edit self, line: [u8], known: UnitTable) -> Verdict {
  // A bill uses, skips or refuses a line just as the readings do, and for the same reason.
  claim every source: Text, format: Format {
    if readings_output.for_line(source, line, format, known) returns report {
      result == report.verdict
    }
  }

  // No line that might be a meter's answer is passed over in silence.
  claim (result is :skipped)
    == (hex.parse(line) returns sent
      and (sent.is_empty() or telegram.other_traffic(sent) is not none))

  // A line that's skipped or refused adds nothing, and any other adds just its own telegram.
  claim if result is :decoded {
    hex.parse(line) returns sent
      and telegram.decode(sent, known) returns whole
      and last Ledger.add(_, added) returned _
      and identical(added, whole)
      and Ledger.add.calls.size == 1
  } else {
    identical(self, old self)
  }

  bytes = hex.parse(line) catch problem { return :refused("{problem}") }
  content = capture.content_of(bytes, known)
  if content is :answer(decoded) { @add(decoded) }
  content.verdict()
}

fn Ledger.add(edit self, telegram: Telegram) {
  claim @period == old @period
  claim every owner: Meter {
    @accounts.has(owner) == ((old @accounts).has(owner) or is_sender(owner, telegram))
  }

  // The period's totals go to the meter that sent them and to no other, and none is lost.
  claim every owner: Meter, total: Total {
    @holds(owner, total)
      == ((old self).holds(owner, total)
        or (is_sender(owner, telegram)
          and totals.of(telegram).has(total)
          and @period.from <= total.stamp.day <= @period.to))
  }

  claim every owner: Meter {
    @has_bad_status(owner)
      == ((old self).has_bad_status(owner)
        or (is_sender(owner, telegram) and telegram.header.status != 0))
  }

  claim every owner: Meter, number: Text {
    @has_fabrication_number(owner, number)
      == ((old self).has_fabrication_number(owner, number)
        or (is_sender(owner, telegram) and fabrication.number_in(telegram) == number))
  }

  sender = telegram.header
  meter = Meter {
    id: sender.id,
    manufacturer: sender.manufacturer,
    medium: header.medium_name(sender.medium),
  }

  kept = totals.of(telegram).filter(total => @period.includes(total.stamp.day))
  edit account = @accounts.get_or_insert(meter, Account {})
  if sender.status != 0 { account.has_bad_status = true }
  if fabrication.number_in(telegram) is some(number) { account.fabrication_numbers.add(number) }
  spec before = account.history.totals
  for at, total in kept {
    invariant account.history.totals == before + kept[..at]

    account.history.add(total)
  }
}

pub fn Ledger.bills(self) -> List<Bill> {
  claim result.map(bill => bill.meter) == @accounts.keys().sorted()

  // A bill is worked out from its own meter's account alone.
  claim every bill in result {
    @accounts.get(bill.meter) is some(own)
      and bill.has_bad_status == own.has_bad_status
      and if own.is_shared() {
        bill.balance
          is Balance { start: none, end: none, outcome: :unknown(:fabrication_numbers_differ) }
      } else {
        bill.balance == billing.balance(own.history, @period)
      }
  }

  @accounts.keys().sorted().map(meter => Bill(meter, @accounts[meter], @period))
}

spec fn is_sender(meter: Meter, telegram: Telegram) -> Bool {
  meter.id == telegram.header.id
    and meter.manufacturer == telegram.header.manufacturer
    and meter.medium == header.medium_name(telegram.header.medium)
}

spec fn Ledger.holds(self, meter: Meter, total: Total) -> Bool {
  @accounts.get(meter) is some(account) and account.history.totals.has(total)
}

spec fn Ledger.has_bad_status(self, meter: Meter) -> Bool {
  @accounts.get(meter) is some(account) and account.has_bad_status
}

spec fn Ledger.has_fabrication_number(self, meter: Meter, number: Str) -> Bool {
  @accounts.get(meter) is some(account) and account.fabrication_numbers.has(number)
}
