// Short ways for tests to write values.
import time { Date }
import ./value { Amount, Amounts, Dates, Value }

pub fn amounts(low: Amount, high: Amount) -> Value { :amounts(Amounts { low, high }) }

pub fn day(text: Str) -> Date { Date.parse(text) else panic("that's a date") }

pub fn dates(first: Str, last: Str) -> Value {
  :dates(Dates { first: day(first), last: day(last) })
}
