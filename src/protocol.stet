// Parses the lines that clients send. README.md lists them.
import ./refusal { Refusal }
import ./words { Name }

// A connection's first line, which says who is calling.
pub type Greeting = team(token: Text)

pub type TeamRequest = enroll(account: Name)

pub fn parse_greeting(line: Str) -> Greeting {
  match line.words().list() {
    ["TEAM", token] => :team(token)
    ["TEAM", ..] => fail Refusal.args
    else => fail Refusal.unknown
  }
}

pub fn parse_team(line: Str) -> TeamRequest {
  match line.words().list() {
    ["ENROLL", account] => :enroll(parse_name(account))
    ["ENROLL", ..] => fail Refusal.args
    else => fail Refusal.unknown
  }
}

fn parse_name(word: Str) -> Name { Name.of(word) else fail Refusal.bad }
