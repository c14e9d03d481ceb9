// Parses the lines that clients send. README.md lists them.
import ./circles { Seat, Tie }
import ./codes { Code }
import ./refusal { Refusal }
import ./state { Advice }
import ./witnesses { Verdict }
import ./words { AttemptId, Contact, Name, Speech }

pub const max_line_size = 2_048

// A connection's first line, which says who is calling.
pub type Greeting =
  | team(token: Text)
  | owner(account: Name, key: Text)
  | join(account: Name, friend: Name, invitation: Text)
  | friend(account: Name, friend: Name, key: Text, device: Name)
  | new_claim(account: Name, contact: Contact)
  | resume(id: AttemptId, ticket: Text)

pub type TeamRequest =
  | enroll(account: Name)
  | attempts(account: Name)
  | report(id: AttemptId)
  | approve(id: AttemptId, advice: Advice)
  | reject(id: AttemptId)

pub type OwnerRequest =
  | add(friend: Name, household: Name)
  | remove(friend: Name)
  | tie(friend: Name, tie: Tie)
  | friends
  | object

pub type FriendRequest =
  | say(attempt: Int, text: Speech)
  | verdict(attempt: Int, verdict: Verdict)
  | offer(attempt: Int, code: Code)

pub type ClaimantRequest = say(seat: Seat, text: Speech) | code | withdraw

pub fn text_of(line: [u8]) -> Text { line.utf8() else fail Refusal.bad }

pub fn parse_greeting(line: Str) -> Greeting {
  match line.words().list() {
    ["TEAM", token] => :team(token)
    ["OWNER", account, key] => :owner(parse_name(account), key)
    ["JOIN", account, friend, invitation] =>
      :join(parse_name(account), parse_name(friend), invitation)
    ["FRIEND", account, friend, key, device] =>
      :friend(parse_name(account), parse_name(friend), key, parse_name(device))
    ["CLAIM", account, _, ..] =>
      :new_claim(parse_name(account), Contact.of(after_two_words(line)) else fail Refusal.bad)
    ["RESUME", account, number, ticket] => :resume(parse_id(account, number), ticket)
    ["TEAM" | "OWNER" | "JOIN" | "FRIEND" | "CLAIM" | "RESUME", ..] => fail Refusal.args
    else => fail Refusal.unknown
  }
}

pub fn parse_team(line: Str) -> TeamRequest {
  match line.words().list() {
    ["ENROLL", account] => :enroll(parse_name(account))
    ["ATTEMPTS", account] => :attempts(parse_name(account))
    ["REPORT", account, number] => :report(parse_id(account, number))
    ["APPROVE", account, number, advice] =>
      :approve(parse_id(account, number), Advice.from_name(advice) else fail Refusal.bad)
    ["REJECT", account, number] => :reject(parse_id(account, number))
    ["ENROLL" | "ATTEMPTS" | "REPORT" | "APPROVE" | "REJECT", ..] => fail Refusal.args
    else => fail Refusal.unknown
  }
}

pub fn parse_owner(line: Str) -> OwnerRequest {
  match line.words().list() {
    ["ADD", friend, household] => :add(parse_name(friend), parse_name(household))
    ["REMOVE", friend] => :remove(parse_name(friend))
    ["HOUSEHOLD", friend, name] => :tie(parse_name(friend), :household(parse_name(name)))
    ["DEVICE", friend, name] => :tie(parse_name(friend), :device(parse_name(name)))
    ["FRIENDS"] => :friends
    ["OBJECT", ..] => :object  // An objection is never refused for what comes after it.
    ["ADD" | "REMOVE" | "HOUSEHOLD" | "DEVICE" | "FRIENDS", ..] => fail Refusal.args
    else => fail Refusal.unknown
  }
}

pub fn parse_friend(line: Str) -> FriendRequest {
  match line.words().list() {
    ["SAY", attempt, _, ..] => :say(parse_number(attempt), parse_speech(line))
    ["VERDICT", attempt, verdict] =>
      :verdict(parse_number(attempt), Verdict.from_name(verdict) else fail Refusal.bad)
    ["OFFER", attempt, code] =>
      :offer(parse_number(attempt), codes.parse(code) else fail Refusal.bad)
    ["SAY" | "VERDICT" | "OFFER", ..] => fail Refusal.args
    else => fail Refusal.unknown
  }
}

pub fn parse_claimant(line: Str) -> ClaimantRequest {
  match line.words().list() {
    ["SAY", call, _, ..] =>
      :say(Seat.of(parse_number(call) - 1) else fail Refusal.bad, parse_speech(line))
    ["CODE"] => :code
    ["WITHDRAW"] => :withdraw
    ["SAY" | "CODE" | "WITHDRAW", ..] => fail Refusal.args
    else => fail Refusal.unknown
  }
}

fn parse_speech(line: Str) -> Speech { Speech.of(after_two_words(line)) else fail Refusal.bad }

fn parse_name(word: Str) -> Name { Name.of(word) else fail Refusal.bad }

fn parse_number(word: Str) -> Int { word.parse_digits(10) else fail Refusal.bad }

fn parse_id(account: Str, number: Str) -> AttemptId { (parse_name(account), parse_number(number)) }

fn after_two_words(line: Str) -> Str {
  var rest = line.trim()
  for word in line.words().list().first_items(2) { rest = rest[word.size..].trim_start() }
  rest
}

// A reply of several lines.
pub fn listing(lines: [Text]) -> Text {
  var reply = "OK {lines.size}"
  for line in lines { reply.add("\n{line}") }
  reply
}
