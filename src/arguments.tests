test "a time has three forms" {
  expect Time.read("2027-01-07T08:00:00.250Z")?.millis == 1_799_308_800_250
  expect Time.read("2027-01-07T08:00:00.000Z")?.millis == 1_799_308_800_000
  expect Time.read("2027-01-07T08:00:00Z")?.millis == 1_799_308_800_000
  expect Time.read("2027-01-07")?.millis == 1_799_280_000_000
  expect Time.read("1969-12-31T23:59:59.999Z")?.millis == -1
  expect Time.read("0000-01-01")?.millis == time.min_millis
  expect Time.read("9999-12-31T23:59:59.999Z")?.millis == time.max_millis
}

test "no other form is a time" {
  text = each(
    "",
    "2027-02-29",
    "2027-1-7",
    "2027-01-07Z",
    " 2027-01-07",
    "2027-01-07T08:00Z",
    "2027-01-07T08:00:00",
    "2027-01-07T24:00:00Z",
    "2027-01-07 08:00:00Z",
    "2027-01-07t08:00:00z",
    "2027-01-07T08:00:00.5Z",
    "2027-01-07T08:00:00.0001Z",
    "2027-01-07T08:00:00+00:00",
    "2016-12-31T23:59:60Z",
  )

  expect Time.read(text) is none
}
