test "no line makes a parser panic" (start: Text, rest: Text) {
  line = "{start}{each("", "SAY 1 ", "CLAIM ann ", "VERDICT ", "REPORT ann ", "ADD ")}{rest}"
  _ = parse_greeting(line) catch _ {}
  _ = parse_team(line) catch _ {}
  _ = parse_owner(line) catch _ {}
  _ = parse_friend(line) catch _ {}
  _ = parse_claimant(line) catch _ {}
}

test "a message keeps its inner spaces, however the words before it are spaced" {
  for line in ["SAY 1 a  b", "  SAY\t1   a  b ", "SAY\r1\u{c}a  b"] {
    expect parse_friend(line) == :say(1, "a  b")
  }
}

expect parse_friend("SAY 99999999999999999999 hello") fails :bad
expect parse_friend("SAY 1 {"a".repeat(2_001)}") fails :bad
expect parse_friend("SAY 1 \u{202e}sey") fails :bad
expect text_of([0xff]) fails :bad
