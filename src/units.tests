fn winter_on(timestamp: Str) -> Winter { winter_at(time.parse(timestamp) else panic("a bad time")) }

test "a winter ends at midnight on 30 June, Finnish time" {
  expect winter_on("2026-12-31T23:59:59+02:00") == 2026
  expect winter_on("2027-01-01T00:00:00+02:00") == 2026
  expect winter_on("2027-06-30T23:59:59+03:00") == 2026
  expect winter_on("2027-07-01T00:00:00+03:00") == 2027
}

expect Id.of("vt4-north_2") is not none
expect Id.of(each("", "a/b", "a b", "..", "mäki")) is none
