// The book goes by the date in São Paulo, wherever the server or the reader is.
import calls
import time { Date }
import tzdata
import server/backend { Now, User }

const sao_paulo = tzdata.load("America/Sao_Paulo") else panic("tzdata has São Paulo")

pub fn today(now: Moment) -> Date { sao_paulo.to_local(now).date }

// A form's date starts as this.
export query date(_: User, now: Now) -> Date { today(now) }

// A result or an offer that's dated before this has a mistyped year.
pub const first_day = Date { year: 2000, month: 1, day: 1 }

// Says why a result or an offer can't have that day, in words that follow a mention of it. Gives
// none if it can.
pub fn fault_of(day: Date, today: Date) -> Str? {
  if day < first_day { return "is before 1 January 2000. Check its year." }
  if day > today { return "hasn't come yet in São Paulo." }
  none
}

// `field` is the form's field that the refusal is shown at.
pub fn check_day(day: Date, now: Moment, field: Str) {
  if fault_of(day, today(now)) is some(fault) {
    fail calls.invalid("That day {fault}", field: field)
  }
}

test "the day changes at midnight in São Paulo, three hours after it does in UTC" {
  midnight = time.parse("2027-03-02T03:00:00Z") else never
  expect "{today(midnight - 1s)}" == "2027-03-01"
  expect "{today(midnight)}" == "2027-03-02"
}
