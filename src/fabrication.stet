// Finds the fabrication number that tells apart two meters with one meter number.
import ./counting { counted, counts, storage_of }
import ./telegram { Entry, Telegram }
import ./units

// The first that counts and has storage 0, as the readings show it.
pub fn number_in(telegram: Telegram) -> Text? {
  claim if telegram.entries.first_where(entry => is_fabrication_number(entry)) is some(first) {
    first.outcome is :decoded(reading) and result == reading.value.text()
  } else {
    result is none
  }

  for entry in telegram.entries {
    :decoded(reading) = entry.outcome else continue
    if reading.quantity == units.fabrication_number and counted(entry)?.storage == 0 {
      return reading.value.text()
    }
  }

  none
}

spec fn is_fabrication_number(entry: Entry) -> Bool {
  counts(entry)
    and storage_of(entry) == 0
    and entry.outcome is :decoded(reading)
    and reading.quantity == "fabrication number"
}
