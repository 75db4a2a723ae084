import ./helpers/clock { march }

test "a deadline whose year was mistyped is written as it was saved" {
  expect to_the_minute(march("08 17:00") + 24h * 3_650_000) == "+012020-07-17 17:00"
}
