test "a time can be a date, or have a T and a Z" {
  expect Time.read("2027-01-07T08:00:00.250Z")?.millis == 1_799_308_800_250
  expect Time.read("2027-01-07T08:00:00.000Z")?.millis == 1_799_308_800_000
  expect Time.read("2027-01-07T08:00:00Z")?.millis == 1_799_308_800_000
  expect Time.read("2027-01-07")?.millis == 1_799_280_000_000
  expect Time.read("1969-12-31T23:59:59.999Z")?.millis == -1
  expect Time.read("0000-01-01")?.millis == time.min_millis
  expect Time.read("9999-12-31T23:59:59.999Z")?.millis == time.max_millis
}

test "a time can be plain" {
  expect Time.read("2027-01-07 08:00:00")?.millis == 1_799_308_800_000
  expect Time.read("2027-01-07 08:00:00.000")?.millis == 1_799_308_800_000
  expect Time.read("2027-01-07 08:00:00.250")?.millis == 1_799_308_800_250
  expect Time.read("1969-12-31 23:59:59")?.millis == -1000
  expect Time.read("0000-01-01 00:00:00")?.millis == time.min_millis
  expect Time.read("9999-12-31 23:59:59.999")?.millis == time.max_millis
}

test "a plain time has to exist, and be in just that form" {
  text = each(
    "2027-02-30 08:00:00",
    "2027-01-07 24:00:00",
    "2027-01-07 08:60:00",
    "2016-12-31 23:59:60",
    "2027-01-07  08:00:00",
    "2027-01-07\t08:00:00",
    "2027-01-07 08:00:00 ",
    "2027-01-07 ",
    "2027-01-07 8:00:00",
    "2027-01-07 08:00",
    "2027-01-07 08:00:00.",
    "2027-01-07 08:00:00.5",
    "2027-01-07 08:00:00.0001",
    "2027-01-07 08:00:00.000Z",
    "2027-01-07 08:00:00+00:00",
    "2027-01-07T08:00:00.000",
  )

  expect Time.read(text) is none
}

test "no other form is a time" {
  text = each(
    "",
    "2027-02-29",
    "2027-1-7",
    "2027-01-07Z",
    " 2027-01-07",
    "2027-01-07T08:00Z",
    "2027-01-07T08:00:00",
    "2027-01-07T24:00:00Z",
    "2027-01-07 08:00:00Z",
    "2027-01-07t08:00:00z",
    "2027-01-07T08:00:00.5Z",
    "2027-01-07T08:00:00.0001Z",
    "2027-01-07T08:00:00+00:00",
    "2016-12-31T23:59:60Z",
  )

  expect Time.read(text) is none
}

test "a length is a whole number and a unit, from 1ms to 366d" {
  expect Every.read("1ms")?.length == 1
  expect Every.read("90s")?.length == 90_000
  expect Every.read("015m")?.length == 900_000
  expect Every.read("2h")?.length == 7_200_000
  expect Every.read("366d")?.length == 31_622_400_000
  expect Every.read("31622400000ms")?.length == 31_622_400_000
}

test "nothing else is a length" {
  expect Every.read(each("", "15", "m", "1.5h", "1h30m", "+1s", "-1s", "1 s", "1S", "1w", "1µs"))
    is none
  expect Every.read(each("0ms", "367d", "31622400001ms")) is none
  expect Every.read(each("9223372036854775807d", "18446744073709551617ms")) is none
}
