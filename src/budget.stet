// How many false alarms the operators will bear, and how that's written on the command line.

pub type AlarmCount = Int where it >= 0
pub type DayCount = Int where it >= 1

// `count` false alarms in every `days` days.
pub data Budget { count: AlarmCount, days: DayCount }

pub Budget is Shown {
  fn text(self) -> Text { "{@count}/{@days}" }
}

pub Budget is FromText {
  misfit = "must be like 1/30: a whole number of false alarms, and a whole number of days from 1"

  fn read(text: Str) -> Budget? {
    (count, some(days)) = text.cut('/') else return none
    Budget {
      count: try AlarmCount.of(try count.parse_digits(10)),
      days: try DayCount.of(try days.parse_digits(10)),
    }
  }
}

// The most false alarms that a run of this many days may have. An i128 has room for any budget.
pub fn Budget.allowed(self, run_days: DayCount) -> i128 {
  claim never panics
  claim result >= 0
  claim result * @days <= @count * run_days < (result + 1) * @days

  i128(@count) * i128(run_days) / i128(@days)
}
