// The steps in which the timer on a remote can move.

pub table TimerStep | label: Str   | quarters: Int {
  quarter_hour      | "15 minutes" | 1
  half_hour         | "30 minutes" | 2
  hour              | "1 hour"     | 4
}
