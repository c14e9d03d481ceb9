// Helpers for tests that run the real main on a simulated network, disk and clock.
import time
import server/scenarios {
  checkpoint, close, main_host, move_clock, start, wait, write_bytes, write_bytes_until,
}
import ./main

pub const team_token = "a-token-for-the-recovery-team"

// With these flags, a friend counts in full from the moment that they sign in.
pub const no_probation = "--half-after 0s --full-after 0s"

pub const two_friends: List<Text> = ["bob elm", "cy oak"]
pub const three_friends: List<Text> = ["bob elm", "cy oak", "di ash"]

// Starts the relay, with the team signed in on the connection "team".
pub fn with_relay(scene: fn()) { with_flags("", scene) }

pub fn with_flags(flags: Str, scene: fn()) {
  line = "--listen 127.0.0.1:8090 TEAM_TOKENS=tess:{team_token} {flags}"
  settings = line.words().list()
  scenarios.run(main.main, settings: settings, () => {
    sign_in_team()
    scene()
  })
}

// What the relay handed out on the way to attempt 1.
pub data Opened { owner_key: Text, friend_keys: List<Text>, ticket: Text, code: Text }

// Starts the scene just as attempt 1 on ann's account has opened, with the first two friends asked.
// Everyone is signed in, on the connections "team", "ann", "claimant" and each friend's name.
pub fn with_attempt(flags: Str = "", friends: [Text] = three_friends, scene: fn(Opened)) {
  with_flags(flags, () => {
    owner_key = enroll_ann()
    friend_keys = name_friends(friends.map(friend => friend[..]))
    ticket = open_claim("claimant")
    scene(Opened { owner_key, friend_keys, ticket, code: ask_code() })
  })
}

// Like `with_attempt`, but bob and cy have just vouched, so the wait has begun.
pub fn with_wait(flags: Str = "", friends: [Text] = three_friends, scene: fn(Opened)) {
  with_attempt(flags, friends, opened => {
    gather_support()
    scene(opened)
  })
}

pub fn sign_in_team() { expect ask("team", "TEAM {team_token}") == "OK" }

// Gives the team a new connection, for when a crash or a fault may have ended the last one.
pub fn reconnect_team() {
  close("team")
  sign_in_team()
}

// Starts a relay that has stopped, with its clock this far on, and signs the team in again.
pub fn start_after(outage: Duration) {
  move_clock(outage)
  start([])
  reconnect_team()
}

// Sends a line on the named connection, which stays open, and returns every line that arrives.
pub fn send(connection: Str, line: Str) -> List<Text> {
  lines_of(write_bytes(connection, "{line}\n", 10s))
}

// Returns the lines that have arrived unasked.
pub fn receive(connection: Str) -> List<Text> { lines_of(write_bytes(connection, "", 100ms)) }

fn lines_of(reply: scenarios.Reply) -> List<Text> {
  reply.bytes().utf8_lossy().lines().map(line => copy line)
}

// Like `send`, but returns just the reply.
pub fn ask(connection: Str, line: Str) -> Text {
  reply_in(write_bytes_until(connection, "{line}\n", 10s, arrived => reply_in(arrived) != ""))
}

fn reply_in(arrived: scenarios.Reply) -> Text {
  lines_of(arrived).filter(line => not line.starts_with("* ")).join("\n")
}

// Returns the key that ends an OK.
pub fn key_in(reply: Str) -> Text {
  expect reply.starts_with("OK ")
  reply.words().last() else panic("a reply has a word")
}

// Enrolls the account ann, signs its owner in on the connection "ann", and returns the owner's key.
pub fn enroll_ann() -> Text {
  key = key_in(ask("team", "ENROLL ann"))
  expect ask("ann", "OWNER ann {key}") == "OK"
  key
}

// Has ann add a friend, written as "bob elm", and returns the invitation.
pub fn invite(friend: Str) -> Text { key_in(ask("ann", "ADD {friend}")) }

// Signs a friend in, from their own phone by default, on a connection of their own name.
pub fn sign_in(name: Str, key: Str, device: Str? = none) {
  phone = "{name}-phone"
  expect ask(name, "FRIEND ann {name} {key} {device else phone}") == "OK"
}

// Has ann add a friend, who joins and signs in at once. A third word, as in "bob elm tablet", names
// a device to use in place of their own phone. Returns the friend's key.
pub fn befriend(friend: Str) -> ignorable Text {
  words = friend.words().list()
  name = words[0]
  key = accept_invitation(name, invite("{name} {words[1]}"))
  sign_in(name, key, words.get(2))
  key
}

// Befriends each of these, and lets 30 days pass. Returns their keys.
pub fn name_friends(friends: [Str]) -> List<Text> {
  keys = friends.map(friend => befriend(friend))
  move_clock(720h)
  keys
}

// Opens an attempt on ann's account from the named connection, and returns its ticket.
pub fn open_claim(connection: Str) -> Text { key_in(ask(connection, "CLAIM ann call 555 0100")) }

// Returns the code that the claimant on the named connection is told.
pub fn ask_code(connection: Str = "claimant") -> Text { key_in(ask(connection, "CODE")) }

// Has a friend of ann's take up an invitation, and returns their key.
pub fn accept_invitation(name: Str, invitation: Str) -> Text {
  key = key_in(ask("joining", "JOIN ann {name} {invitation}"))
  close("joining")
  key
}

// Enrolls ann, with long-standing friends who are each signed in on a connection of their own name.
// Returns the friends' keys.
pub fn gather(friends: [Str]) -> List<Text> {
  _ = enroll_ann()
  name_friends(friends)
}

// Has a friend and the claimant talk on the given call.
pub fn converse(name: Str, call: Int, attempt: Int = 1) {
  expect ask(name, "SAY {attempt} Where did we meet?") == "OK"
  expect ask("claimant", "SAY {call} On the night ferry.") == "OK"
}

pub fn vouch(name: Str, call: Int, attempt: Int = 1) {
  converse(name, call, attempt)
  expect ask(name, "VERDICT {attempt} yes") == "OK"
}

pub fn gather_support(attempt: Int = 1) {
  vouch("bob", 1, attempt)
  vouch("cy", 2, attempt)
}

// Returns the lines of the team's report on one of ann's attempts, beginning with the reply's own.
pub fn report(attempt: Int = 1) -> List<Text> {
  ask("team", "REPORT ann {attempt}").lines().map(line => copy line)
}

pub fn is_waiting() -> Bool {
  report().any(line => line.starts_with("stage waiting until "))
}

pub fn waiting_until(attempt: Int = 1) -> Moment {
  time_in(report(attempt).first_where(line => line.starts_with("stage ")))
}

pub fn date() -> Moment { Moment.from_ms(checkpoint().at) }

pub fn time_in(line: Str?) -> Moment {
  expect line is some(text) and text.contains("waiting until ")
  time.parse(line?.words().last() else "") else panic("it ends with a time")
}

// Lets the relay run for this long, and gives it time to notice. A scene takes a long wait in
// jumps, which have to be under a minute or they'd be pauses.
pub fn pass(length: Duration) {
  wait(length, jumps: length / 50s + 1)
  wait(3s)
}

// Sets the clock forward, and gives the relay time to notice. It's far quicker than `pass`.
pub fn skip(length: Duration) {
  move_clock(length)
  wait(3s)
}

// Leaves the store with nothing but its reserve.
pub fn fill_disk() {
  main_host().edit_disk(disk => { disk.free_bytes = 0 })

  // The store's file may have some room left at its end.
  var count = 0
  while ask("team", "ENROLL user-{count}") != "ERR down" { count += 1 }
  reconnect_team()
}

pub fn reserve_size() -> Size {
  main_host().edit_disk(disk => disk.files.get("data/state.room")?.size else panic("it's there"))
}
