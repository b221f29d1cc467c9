import ./plain
import ./rules/cooling { in_hours, quarters_a_day }

test "every time that can be suggested is written exactly" {
  for quarters in 0..=quarters_a_day {
    expect duration(in_hours(quarters)) == plain.time(quarters * 15)
  }
}
