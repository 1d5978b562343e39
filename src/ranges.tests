fn labels(family: Str) -> Text {
  find(family.words().list()).map(folded => folded.range.label()).join(" ")
}

expect labels("a3.txt a1.txt a2.txt") == `a{1..3}.txt`
expect labels("a1 a2") == ""

test "a gap is never bridged" {
  expect labels("1 2 3 5 7 8") == `{1..3,5,7..8}`
  expect labels("1 3 5 7") == `{1,3,5,7}`
  expect labels("1 3 5 7 8 10") == `{1,3, +3 more, 10}`
}

test "padding is kept" {
  expect labels("8 9 10 11") == `{8..11}`
  expect labels("098 099 100") == `{098..100}`
  expect labels("98 99 0100") == `{98..99,0100}`
  expect labels("1 02 3") == `{1,3,02}`
  expect labels("0 00 000") == `{0,00,000}`
}

test "the number that folds best is the one that varies" {
  expect labels("1.mp3 2.mp3 3.mp3") == `{1..3}.mp3`
  expect labels("c1f1 c1f2 c1f3 c1f4 c2f1 c2f2 c2f3 c2f4") == `c1f{1..4} c2f{1..4}`
  expect labels("a1b1 a2b2 a3b3") == ""
}

test "numbers at and past the end of an Int" {
  expect labels("9223372036854775806 9223372036854775807 9223372036854775808 0")
    == `{0,9223372036854775806..9223372036854775807}`
}

test "a range spells out exactly its members" (numbers: List<(u8, u8)>) {
  family = Set.of(numbers.map(((value, width)) => "f{Int(value % 16).zero_pad(width % 4)}")).keys()
  for folded in find(family.map(name => name[..])) {
    var spelled = List<Text>()
    for span in folded.range.spans {
      for number in span.first..=span.last { spelled.push("f{number.zero_pad(span.width)}") }
    }

    expect spelled == folded.members.map(at => family[at]) and spelled.size == family.size
  }
}

expect covering(["a1", "a2", "a4"])?.label() == `a{1..2,4}`
expect covering(["a1", "a2", "a3", "b"]) is none and covering(["1-1", "1-2", "1-3", "2-4"]) is none

fn gaps_of(family: Str, others: Str = "") -> Gaps? {
  range = covering(family.words().list()) else panic("it's one range")
  var missing = Missing([range])
  for name in others.words() { missing.rule_out(name) }
  missing.gaps_in(range)
}

test "a range's gaps are the numbers that are absent from it, and that aren't elsewhere" {
  family = "a01 a02 a05 a07"
  expect covering(family.words().list())?.absent_count() == 3
  expect gaps_of(family) == Gaps { count: 3, first: "03" }
  expect gaps_of(family, "a03") == Gaps { count: 2, first: "04" }
  expect gaps_of(family, "a3 a004 a{"0".repeat(30)}6") is none
}

test "only the range's own number may be padded differently" {
  family = "1-1-1 1-2-1 1-4-1"
  expect gaps_of(family, "01-3-1 1-3-01 1-3 1-3-1x 3-1-1 1-{"3".repeat(30)}-1") is not none
  expect gaps_of(family, "1-03-1") is none
}

test "a range is nearly whole if it has over half of its numbers, but not all" {
  for family in ["1 3 5", "1 2 4", "1 2 3 7"] {
    expect covering(family.words().list())?.is_nearly_whole() == true
  }

  for family in ["1 2 3", "1 3 6", "1 01 001 4", "0 1 {Int.max_value()}"] {
    expect covering(family.words().list())?.is_nearly_whole() == false
  }
}

expect covering(["1", "2", "3"])?.absent_count() == 0
expect covering(["1", "3", "02"])?.absent_count() == 0

test "a missing number is padded like the one before it, or the widest such" {
  (family, first) =
    each(("1 2 4 001", "3"), ("1 02 4", "03"), ("2 0002 02 4", "0003"), ("1 2 004", "3"))
  expect gaps_of(family) == Gaps { count: 1, first }
}

test "gaps are counted up to the end of an Int" {
  range = try covering(["0", "9223372036854775807", "09223372036854775807"])
  expect range.absent_count() == Int.max_value() - 1
}

test "what's before and after the number is escaped" {
  expect covering(["\t1\n}", "\t2\n}", "\t3\n}"])?.label() == `\x09{1..3}\x0a\}`
}
