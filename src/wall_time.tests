test "a time reads back as it was written" (at: WallTime) { expect WallTime.read("{at}") == at }

test "a time with a zone, seconds or an impossible part is refused" {
  text = each(
    "2027-03-06",
    "2027-03-06T14:00Z",
    "2027-03-06T14:00:30",
    "2027-03-06T24:00",
    "2027-02-29T14:00",
  )
  expect WallTime.read(text) is none
}

fn danish(utc: Str) -> Text { "{in_denmark(time.parse(utc) else panic("that's a time"))}" }

expect danish("2027-03-06T23:30:00Z") == "2027-03-07T00:30"
expect danish("2027-06-05T12:00:59Z") == "2027-06-05T14:00"

expect WallTime.read("2027-02-28T23:59")?.next_minute() == WallTime.read("2027-03-01T00:00")
