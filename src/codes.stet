// The six digits that a claimant reads out over the phone, so that a friend can tell their attempt
// from an impostor's.
import sha256
import ./access_keys { KeyHash }

const code_count = 1_000_000

pub type Code = Int where 0 <= it < code_count

// A code is a one-way function of the ticket's hash. So every attempt has one, however old, and
// there's nothing to save. Changing this would change the codes of attempts that are open.
pub fn of_ticket(ticket: KeyHash) -> Code {
  digest = sha256.sha256(concat(["attempt code ", ticket.digest]))
  Int((digest.be64(0) else panic("a digest has 32 bytes")) % code_count)
}

pub fn format(code: Code) -> Text { code.zero_pad(6) }

pub fn parse(word: Str) -> Code? {
  if word.size != 6 { return none }
  Code.of(try word.parse_digits(10))
}

test "a code is read as it was written" (code: Code) { expect parse(format(code)) == code }

// These were worked out with Python's hashlib.
expect format(of_ticket(access_keys.hash("abc"))) == "838813"
expect format(of_ticket(access_keys.hash("23"))) == "095418"
