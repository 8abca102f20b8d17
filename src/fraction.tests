fn share(text: Str, whole: Size) -> Size? { Fraction.read(text).map(part => part.share_of(whole)) }

test share {
  "1/8", 1000   => 125
  "0.125", 1000 => 125
  ".125", 1000  => 125
  "12.5%", 1000 => 125
  "1%", 1000    => 10
  "0", 1000     => 0
  "0.29", 100   => 29
  "1/3", 100    => 33
  "0.9999", 10  => 9
}

test "a share is exact, even if the product doesn't fit in 64 bits" {
  expect share("9223372036854775806/9223372036854775807", 4_000_000_000) == 3_999_999_999
}

test "what isn't from 0 up to 1 is refused" {
  expect Fraction.read(each("1", "100%", "8/8", "3/2", "1/0", "0/0", "-0.1", "-1/8")) is none
}

test "what isn't a number is refused" {
  expect Fraction.read(each("", ".", "%", "/", "1/", "0.1.2", "1/2/3", "1/8%", "nan", "é")) is none
}

test "more digits than an integer holds are refused" {
  expect Fraction.read(each("0.0000000000000000001", "0.00000000000000001%")) is none
}

// The limit on digits that a refusal gives, if it gives one.
fn stated_limit() -> Int? {
  (before, some(_)) = Fraction.misfit.cut_text(" digits") else return none
  (try before.words().last()).to_int()
}

test "a fraction that does all that a refusal asks is accepted" {
  count = each(2..=(stated_limit() else 40))
  digits = each("1", "9").repeat(count)
  (first, rest) = (digits[..1], digits[1..])
  text = each(".{digits}", "0.{rest}", ".{digits}%", "{first}.{rest}%", "{rest}/{digits}")
  expect Fraction.read(text) is not none
}

test "a fraction reads back as it's printed" (fraction: Fraction) {
  expect Fraction.read("{fraction}") == fraction
}

test "a list keeps its fractions as typed, in order, with any repeats" {
  list = FractionList.read("10%,.010,1/1000,10%") else panic("the list is valid")
  expect list.items.map(item => item.text) == ["10%", ".010", "1/1000", "10%"]
  expect list.items.map(item => item.value.share_of(1000)) == [100, 10, 1, 100]
  expect "{list}" == "10%,.010,1/1000,10%"
}

test "a list with a bad or blank fraction is refused" {
  expect FractionList.read(each("", ",", "5%,", ",5%", "5%,,1%", "5%, 1%", "5%,1", "5%;1%")) is none
}

test "a fraction with commas in its thousands is never read as other fractions" (
  fraction: Fraction,
) {
  // The zeros make round numbers, which are the ones that a student writes.
  zeros = each("", "0", "00", "000")
  denominator = "{fraction.denominator}{zeros}".to_int() else return
  typed = "{fraction.numerator.with_commas()}/{denominator.with_commas()}"
  list = FractionList.read("{each("", "5%,")}{typed}{each("", ",5%")}")
  expect (list is none) == typed.has(',')
}

test "a list takes what --empty does, unless it begins with 0 and then another digit" {
  first = each("", "0", "1", "9", ".")
  second = each("", "0", "1", "9", ".", "/", "%")
  typed = first + second + each("", "0", "5", "%", "/500", "/05")
  has_extra_zero = typed.starts_with("0") and typed.size > 1 and "0159".has(typed[1])
  expected = if has_extra_zero { none } else { Fraction.read(typed) }
  expect FractionList.read(typed).map(list => list.items[0].value) == expected
  expect FractionList.read("0,{typed},0").map(list => list.items[1].value) == expected
}
