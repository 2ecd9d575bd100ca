fn respell(written: Str) -> Text? { location(written.words().map(word => copy word)) }

test "a location is written in full" {
  expect respell("42 21 54 N 71 06 18 W -24M 30M")
    == "42 21 54.000 N 71 6 18.000 W -24.00m 30.00m 10000.00m 10.00m"
}

test "what isn't a location isn't respelled" {
  written = each(
    "",
    "N 1 E 0",
    "1 N 1 E",
    "1 E 1 N 0",
    "1 2 3 4 N 1 E 0",
    "1 N 1 E 0.001",
    "1 N 1 E 0 1 2 3 4",
    "1 N 1 E 0 99999999999999999",
  )
  expect respell(written) is none
}
