fn shown(text: Str) -> Text? { first_in(text)?.text() }

test "a time is read to the second, wherever it is, and with no regard to its zone" {
  (before, after) = each(("", ""), ("é [", ",120] up"), (`{"at":"`, `.999Z"}`), ("a: ", "-05:00"))
  expect shown("{before}2027-01-08{each(" ", "T")}03:12:44{after}") == "2027-01-08 03:12:44"
  expect shown("{before}Jan{each("  8", " 08", " 8")} 03:12:44{after}") == "Jan 8 03:12:44"
  expect shown("{before}Dec 31 23:59:60{after}") == "Dec 31 23:59:60"
}

test "the first time on a line is taken, whatever its form" {
  expect shown("Feb 29 00:00:05 up since 2027-01-08 03:12:44") == "Feb 29 00:00:05"
  expect shown("01:02:03 2027-01-08 03:12:44 Feb  1 00:00:05") == "2027-01-08 03:12:44"
}

test "what only looks like a time is passed over" {
  text = each(
    "03:12:44",
    "2027-01-08",
    "2027-01-08 03:12",
    "2027/01/08 03:12:44",
    "2027-01-08_03:12:44",
    "2027-01-08 03:12:445",
    "12027-01-08 03:12:44",
    "0000-00-00 00:00:00",
    "2027-02-29 03:12:44",
    "2027-13-01 03:12:44",
    "2027-01-08 24:00:00",
    "2027-01-08 03:60:00",
    "2027-01-08 03:12:61",
    "2027-01-08 +3:12:44",
    "Jan 32 03:12:44",
    "Jan  8T03:12:44",
    "Okt  8 03:12:44",
  )
  expect shown(text) is none
  expect shown("{text} 2027-03-04 05:06:07") == "2027-03-04 05:06:07"
}

test "times read back as written, and rank as the clock has them" (first: u32, second: u32) {
  var ranks = List<Int>()
  for seconds in [first, second] {
    written = "{Moment.checked_from_ms(Int(seconds) * 1000) else panic("that's in range")}"
    found = first_in(written) else panic("that's a time")
    expect found.text() == written.first_bytes(19).replace("T", " ")
    ranks.push(found.rank())
  }

  expect (ranks[0] < ranks[1]) == (first < second)
}

test "a line is stamped only if its date and time are whole, possible and first" {
  time = each(
    "2027-01-08 03:12:44",
    "2027-01-08T03:12:44",
    "Jan  8 03:12:44",
    "Jan 8 03:12:44",
    "Dec 31 03:12:44",
    "08/Jan/2027 03:12:44",
    "31/Dec/2027:03:12:44",
  )
  expect is_stamped("{each("", "[")}{time}{each("", ",120] up", " é")}")
  expect not is_stamped(each("x", "1", "é", "(", "[[", "at ", "Jan ") + time)
  expect not is_stamped(each("{time}5", time.trim_suffix(":44"), time.replace("03:", "24:")))
}

test "after three words and a bracket, only an access log's forms are a stamp" {
  words = each("::1 - - ", "a  b\tc  ", "é é é ")
  expect is_stamped("{words}[08/Jan/2027{each(" ", ":")}03:12:44")
  other = each(
    "",
    "[2027-01-08 03:12:44]",
    "[Jan  8 03:12:44]",
    "[30/Feb/2027 03:12:44]",
    "[08/Okt/2027 03:12:44]",
    "[08/Jan/2027T03:12:44]",
  )
  expect not is_stamped(words + other)
}
