// The kinds of text that clients send. Each one's form is part of its type, so it's checked once,
// where it's read from a request or from the disk.

// The name of an account, a friend, a household or a device. It has no capitals or accents, so one
// household can't pass for two by how it's spelled.
pub type Name = Text where is_name(it)

fn is_name(text: Str) -> Bool {
  1 <= text.size <= 64
    and text.bytes.all(c => c is 'a'..='z' | '0'..='9' | '-' | '_' | '.' | '@' | '+')
}

// How the team can reach a claimant.
pub type Contact = Text where it.size <= 256 and is_one_line(it)

// One message in a conversation.
pub type Speech = Text where it.size <= 2_000 and is_message(it)

// With a control character, such as CR, a text could pass for a line from the relay.
fn is_one_line(text: Str) -> Bool {
  not text.is_blank() and not text.chars.any(c => c.is_unsafe_to_print())
}

// Hebrew and Arabic need the three direction marks, which can't override the direction of letters.
fn is_message(text: Str) -> Bool {
  not text.is_blank()
    and text.chars.all(c => not c.is_unsafe_to_print() or c is '\u{200e}' | '\u{200f}' | '\u{61c}')
}

// An account's attempts are numbered from 1.
pub type AttemptId = (Name, Int)
