// Which records count in a bill, as a total, a date or a fabrication number.
import ./dif
import ./reading { Reading }
import ./telegram { Entry }
import ./units
import ./vif

// The reading of a record that counts.
pub data Counted { storage: u64, reading: read Reading }

pub fn records_in(entries: [Entry]) -> List<Counted> {
  claim are_kept_from(result, entries)

  entries.filter_map(entry => counted(entry))
}

pub fn counted(entry: Entry) -> Counted? {
  claim (result is not none) == counts(entry)
  claim if result is some(kept) { is_kept_from(kept, entry) }

  :record(record) = entry.item.content else return none
  :decoded(reading) = entry.outcome else return none
  register = dif.register(record.dif, record.difes)
  chain = vif.chain(record.vif, record.vifes)
  is_plain = dif.function(record.dif) is :instantaneous
    and register.tariff == 0
    and register.subunit == 0
    and units.standard(chain.code) is not none
    and chain.modifiers.all(byte => vif.modifier(byte & 0x7f) is some(:no_error | :scale(_)))

  if is_plain { Counted { storage: register.storage, reading } } else { none }
}

// The extensions that are allowed say "no error" or scale the number. So none is a qualifier or a
// divisor, or marks the future.
pub spec fn counts(entry: Entry) -> Bool {
  :record(record) = entry.item.content else return false
  register = dif.register(record.dif, record.difes)
  chain = vif.chain(record.vif, record.vifes)
  entry.outcome is :decoded(_)
    and record.dif / 16 % 4 == 0
    and (register.tariff, register.subunit) is (0, 0)
    and units.standard(chain.code) is not none
    and every byte in chain.modifiers { byte % 128 is 0x00 | 0x70..=0x77 | 0x7d }
}

pub spec fn storage_of(entry: Entry) -> u64? {
  :record(record) = entry.item.content else return none
  dif.register(record.dif, record.difes).storage
}

pub spec fn is_kept_from(record: Counted, entry: Entry) -> Bool {
  counts(entry)
    and record.storage == storage_of(entry)
    and entry.outcome is :decoded(sent)
    and record.reading == sent
}

pub spec fn are_kept_from(records: [Counted], entries: [Entry]) -> Bool {
  (every record in records {
    any entry in entries { is_kept_from(record, entry) }
  })
    and every entry in entries {
      if counts(entry) {
        any record in records { is_kept_from(record, entry) }
      }
    }
}
