test "no line makes a parser panic" (start: Text, rest: Text) {
  line =
    "{start}{each("", "SAY 1 ", "CLAIM ann ", "VERDICT ", "OFFER 1 ", "REPORT ann ", "ADD ")}{rest}"
  _ = parse_greeting(line) catch _ {}
  _ = parse_team(line) catch _ {}
  _ = parse_owner(line) catch _ {}
  _ = parse_friend(line) catch _ {}
  _ = parse_claimant(line) catch _ {}
}

test "a message keeps its inner spaces, however the words before it are spaced" {
  for line in ["SAY 1 a  b", "  SAY\t1   a  b ", "SAY\r1\u{c}a  b"] {
    expect parse_friend(line) == :say(1, "a  b")
  }
}

expect parse_friend("SAY 99999999999999999999 hello") fails :bad
expect parse_friend("SAY 1 {"a".repeat(2_001)}") fails :bad
expect parse_friend("SAY 1 \u{202e}sey") fails :bad
expect text_of([0xff]) fails :bad

test "a code is exactly six ASCII digits" {
  expect parse_friend("OFFER 1 000042") == :offer(1, 42)
  for code in ["42", "12345", "0123456", "+12345", "-00000", "12_345", "0x1234", "12345a", "١٢٣"] {
    expect parse_friend("OFFER 1 {code}") fails :bad
  }

  expect parse_friend("OFFER one 123456") fails :bad
  expect parse_friend(each("OFFER", "OFFER 1", "OFFER 1 123 456")) fails :args
}

// Control characters, separators of lines, the embeddings, overrides and isolates that reorder
// other text, and the stand-ins for bytes that aren't UTF-8.
fn is_never_allowed(code: Int) -> Bool {
  code is 0..=0x1f | 0x7f..=0x9f | 0x2028..=0x202e | 0x2066..=0x2069 | 0x10fe80..=0x10feff
}

test "a message may have any other character, and a contact any but the three direction marks" {
  for code in 0..=0x10ffff {
    text = "a{Char.of(u32(code)) else continue}b"
    is_mark = code is 0x61c | 0x200e | 0x200f
    expect (Speech.of(text) is none) == is_never_allowed(code)
    expect (Contact.of(text) is none) == (is_never_allowed(code) or is_mark)
  }
}

test "a direction mark is kept at either end of a message, and refused in a contact" {
  mark = each("\u{200e}", "\u{200f}", "\u{61c}")
  text = "{mark}مرحبا{mark}"
  expect parse_friend("SAY 1 {text}") == :say(1, text)
  expect parse_claimant("SAY 1 {text}") == :say(0, text)
  expect parse_greeting("CLAIM ann {text}") fails :bad
}
