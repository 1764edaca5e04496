// The days that a bill covers, with both of its ends.
import time { Date }

pub data BillingPeriod { from: Date, to: Date } where from < to

pub fn BillingPeriod.includes(self, day: Date) -> Bool { @from <= day <= @to }
