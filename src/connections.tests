// An owner has at most 8 connections, so that one key can't keep other owners from objecting.
import tasks
import server/scenarios {
  checkpoint, send_sigterm, wait, close, set_disk_fault, stored_rows, write_bytes,
}
import ./scene {
  ask, enroll_ann, fill_disk, key_in, name_friends, open_claim, pass, reserve_size, send,
  two_friends, with_attempt, with_relay, with_wait,
}

with scenarios

// Returns whether the connection has been replaced. If not, it has to be open, and quiet.
fn is_replaced(connection: Str) -> Bool {
  news = write_bytes(connection, "", 100ms)
  expect news.bytes() == if news.is_closed() { "ERR replaced\n" } else { "" }
  news.is_closed()
}

fn replaced_among(numbers: [Int]) -> List<Int> { numbers.filter(number => is_replaced("{number}")) }

type DiskState = works | is_full | refuses_every_write

test "an owner's ninth connection replaces the oldest, whatever state the disk is in" {
  with_attempt(friends: two_friends, scene: opened => {
    key = opened.owner_key
    close("ann")
    disk = each(DiskState.all)
    if disk is :is_full { fill_disk() }
    if disk is :refuses_every_write {
      set_disk_fault(:error)
      expect ask("team", "ENROLL zed") == "ERR down"
    }

    (rows, reserve) = (stored_rows(), reserve_size())
    welcome: List<Text> = ["OK", "* ATTEMPT 1 gathering"]
    for number in 1..=8 { expect send("{number}", "OWNER ann {key}") == welcome }
    expect ask("thief", "OWNER ann guess") == "ERR denied"
    expect replaced_among([1, 2, 3, 4, 5, 6, 7, 8]) == []

    expect send("9", "OWNER ann {key}") == welcome
    expect replaced_among([1, 2, 3, 4, 5, 6, 7, 8, 9]) == [1]
    close("5")
    expect send("10", "OWNER ann {key}") == welcome
    expect replaced_among([2, 3, 4, 6, 7, 8, 9, 10]) == []

    expect stored_rows() == rows and reserve_size() >= reserve
    expect ask("2", "OBJECT") == if disk is :refuses_every_write { "ERR down" } else { "OK 1" }
  })
}

test "an approval signs out all 8 of the owner's connections, and the new key gets 8 of its own" {
  with_wait("--wait 10m", scene: opened => {
    close("ann")
    for number in 1..=8 {
      expect ask("old {number}", "OWNER ann {opened.owner_key}") == "OK"
    }

    pass(10m)
    since = checkpoint()
    expect ask("team", "APPROVE ann 1 restore") == "OK"
    for number in 1..=8 {
      last = write_bytes("old {number}", "", 100ms)
      expect last.bytes().ends_with("ERR denied\n") and last.is_closed()
    }

    expect since.was_logged(`"tess" approved attempt 1 on ann`)
    for number in 1..=8 {
      expect ask("{number}", "OWNER ann {opened.ticket}") == "OK"
      expect ask("{number}", "OBJECT") == "OK 0"
    }

    expect ask("9", "OWNER ann {opened.ticket}") == "OK"
    expect replaced_among([1, 2, 3, 4, 5, 6, 7, 8, 9]) == [1]
  })
}

type Holder = ann | zed | bob | claimant

table Burst | times: Int {
  flood     | 9
  several   | 4
  once      | 1
}

type Age = Int where 0 <= it < 8
type Step = signs_in(Holder, Burst) | hangs_up(Holder, Age) | guesses_a_key
type Steps = List<Step> where it.size <= 6

test "each key keeps just its newest connections, and never costs another key one" (steps: Steps) {
  with_relay(() => {
    ann_key = enroll_ann()
    friend_keys = name_friends(["bob elm", "cy oak"])
    greetings: List<Text> = [
      "OWNER ann {ann_key}",
      "OWNER zed {key_in(ask("team", "ENROLL zed"))}",
      "FRIEND ann bob {friend_keys[0]} bob-phone",
      "RESUME ann 1 {open_claim("claimant")}",
    ]

    for connection in ["ann", "bob", "claimant"] { close(connection) }
    var open = List.filled(4, List<Int>()), count = 0
    for step in steps {
      var replaced = List<Int>()
      match step {
        :signs_in(holder, burst) => for _ in 0..burst.times {
          count += 1
          expect ask("{count}", greetings[Int(holder)]) == "OK"
          edit own = open[Int(holder)]
          own.push(count)
          if own.size > if holder is :ann | :zed { 8 } else { 1 } { replaced.push(own.remove(0)) }
        }
        :hangs_up(holder, age) => if age < open[Int(holder)].size {
          close("{open[Int(holder)].remove(age)}")
        }
        :guesses_a_key => {
          expect ask("thief", "OWNER ann guess") == "ERR denied"
          close("thief")
        }
      }

      for number in replaced + open.flat_map(own => own) {
        news = write_bytes("{number}", "", 10ms)
        expect news.is_closed() == replaced.has(number)
        expect news.bytes().ends_with("ERR replaced\n") == replaced.has(number)
      }
    }
  })
}

test "of 12 sign-ins at the same time, all get in and 8 stay" {
  with_attempt(friends: two_friends, scene: opened => {
    key = opened.owner_key
    close("ann")
    replies = simulate(only: [], () => tasks.map_index(12, i => send("{i}", "OWNER ann {key}")))
    var stayed = 0
    for number, lines in replies {
      expect lines.first() == "OK"
      if lines.last() != "ERR replaced" and not is_replaced("{number}") { stayed += 1 }
    }

    expect stayed == 8
  })
}

// Finds out by stopping the relay, since a shutdown waits for a connection that's being written to.
fn is_any_client_stalled() -> Bool {
  since = checkpoint()
  send_sigterm()
  checkpoint().at - since.at >= 1_000
}

type Dismissal =
  | owner_is_replaced
  | friend_is_replaced
  | friend_is_removed
  | claimant_is_replaced
  | attempt_ends
  | nobody

test "a connection that has lost its place is closed, even if its client has stopped reading" {
  with_relay(() => {
    owner = "OWNER ann {enroll_ann()}"
    friend = "FRIEND ann bob {name_friends(["bob elm", "cy oak"])[0]} bob-phone"
    claimant = "RESUME ann 1 {open_claim("claimant")}"
    (stalled, connections, request): (Str, List<Text>, Text) = match each(Dismissal.all) {
      :owner_is_replaced => ("ann", List.filled_by(8, i => "{i}"), owner)
      :friend_is_replaced => ("bob", ["new"], friend)
      :friend_is_removed => ("bob", ["ann"], "REMOVE bob")
      :claimant_is_replaced => ("claimant", ["new"], claimant)
      :attempt_ends => ("claimant", ["ann"], "OBJECT")
      :nobody => ("ann", [], "")
    }

    _ = write_bytes(stalled, "\n".repeat(12_000), 0s)
    wait(1s)
    for connection in connections { expect ask(connection, request).starts_with("OK") }
    wait(5s)
    expect is_any_client_stalled() == connections.is_empty()
  })
}

test "an owner who is signed out, and has stopped reading, stays connected for about a minute" {
  with_wait("--wait 2s", scene: _ => {
    pass(2s)
    _ = write_bytes("ann", "\n".repeat(12_000), 0s)
    wait(1s)
    expect ask("team", "APPROVE ann 1 restore") == "OK"
    (time, is_connected) = each((50s, true), (65s, false))
    wait(time)
    expect is_any_client_stalled() == is_connected
  })
}
