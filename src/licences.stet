// A searcher's licence to search the foreshore.
import json { Json }
import sql { Row }
import time { Date }

pub type Number = Text
  where not it.is_blank() and it.char_count() <= 100, "must be 1 to 100 characters"

pub data Licence is Json, Row { number: Number, expires_on: Date }

// A licence is still good on the day that it expires.
pub fn Licence.is_current(self, now: Moment) -> Bool { time.date(now) <= @expires_on }

test "a licence lasts until the end of its last day" {
  last_second = time.parse("2027-03-01T23:59:59Z") else panic("this is a valid time")
  licence = Licence { number: "PLA-1", expires_on: time.date(last_second) }
  expect licence.is_current(last_second) and not licence.is_current(last_second + 1s)
}
