test "a time reads back as it was written" (at: WallTime) { expect WallTime.read("{at}") == at }

test "a time with a zone, seconds or an impossible part is refused" {
  text = each(
    "2027-03-06",
    "2027-03-06T14:00Z",
    "2027-03-06T14:00:30",
    "2027-03-06T24:00",
    "2027-02-29T14:00",
  )
  expect WallTime.read(text) is none
}
