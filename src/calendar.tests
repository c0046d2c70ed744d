test "1 CE comes straight after 1 BCE" {
  expect parse_year("1", "BCE") == 0 and parse_year("1", "CE") == 1
  expect parse_year("0", each("BCE", "CE")) is none
  expect signed_year(0) == -1 and signed_year(1) == 1
}

test "a year reads back as it's written" (year: Year) {
  text = year_text(year)
  words = text.words().list()
  expect parse_year(words[0], words[1]) == Int(year)
}

test "a year needs plain digits and a calendar era" {
  expect parse_year("2500", "BC") == -2499 and parse_year("79", "AD") == 79
  expect parse_year("4000", "BP") is none
  expect parse_year(each("-5", "2500.5", "", "99999999999999999999"), "BCE") is none
}

test "a range names each era once" {
  expect Interval { low: -2599, high: -2449 }.years_text() == "2600-2450 BCE"
  expect Interval { low: -9, high: 20 }.years_text() == "10 BCE-20 CE"
  expect Interval { low: 1, high: 20 }.years_text() == "1-20 CE"
}
