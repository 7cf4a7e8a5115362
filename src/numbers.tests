test parse_number {
  "+442079460000"            => 442079460000
  "+999999999999999"         => 999_999_999_999_999
  "+1000000000000000"        => none
  "+99999999999999999999999" => none
  "442079460000"             => none
  "+0442079460000"           => none
  "+44 20"                   => none
  "+-4"                      => none
  "+"                        => none
  ""                         => none
}

test "a range is one number, or two with dots between them" {
  expect Range.read("+4410") == Range { first: 4410, last: 4410 }
  expect Range.read("+4410..+4419") == Range { first: 4410, last: 4419 }
}

test "a range that falls, is cut short or mixes lengths is refused" {
  text = each("+4419..+4410", "+4410..", "..+4410", "+441..+4419", "+4410..19", "+1..+2..+3")
  expect Range.read(text) is none
}

test "a range is printed as it's read" {
  text = each("+4410", "+4410..+4419")
  expect Range.read(text) is some(range) and "{range}" == text
}
