fn labels(family: Str) -> Text {
  find(family.words().list()).map(folded => folded.range.label()).join(" ")
}

expect labels("a3.txt a1.txt a2.txt") == `a{1..3}.txt`
expect labels("a1 a2") == ""

test "a gap is never bridged" {
  expect labels("1 2 3 5 7 8") == `{1..3,5,7..8}`
  expect labels("1 3 5 7") == `{1,3,5,7}`
  expect labels("1 3 5 7 8 10") == `{1,3, +3 more, 10}`
}

test "padding is kept" {
  expect labels("8 9 10 11") == `{8..11}`
  expect labels("098 099 100") == `{098..100}`
  expect labels("98 99 0100") == `{98..99,0100}`
  expect labels("1 02 3") == `{1,3,02}`
  expect labels("0 00 000") == `{0,00,000}`
}

test "the number that folds best is the one that varies" {
  expect labels("1.mp3 2.mp3 3.mp3") == `{1..3}.mp3`
  expect labels("c1f1 c1f2 c1f3 c1f4 c2f1 c2f2 c2f3 c2f4") == `c1f{1..4} c2f{1..4}`
  expect labels("a1b1 a2b2 a3b3") == ""
}

test "numbers at and past the end of an Int" {
  expect labels("9223372036854775806 9223372036854775807 9223372036854775808 0")
    == `{0,9223372036854775806..9223372036854775807}`
}

test "a range spells out exactly its members" (numbers: List<(u8, u8)>) {
  family = Set.of(numbers.map(((value, width)) => "f{Int(value % 16).zero_pad(width % 4)}")).keys()
  for folded in find(family.map(name => name[..])) {
    var spelled = List<Text>()
    for span in folded.range.spans {
      for number in span.first..=span.last { spelled.push("f{number.zero_pad(span.width)}") }
    }

    expect spelled == folded.members.map(at => family[at]) and spelled.size == family.size
  }
}

expect covering(["a1", "a2", "a4"])?.label() == `a{1..2,4}`
expect covering(["a1", "a2", "a3", "b"]) is none and covering(["1-1", "1-2", "1-3", "2-4"]) is none

test "what's before and after the number is escaped" {
  expect covering(["\t1\n}", "\t2\n}", "\t3\n}"])?.label() == `\x09{1..3}\x0a\}`
}
