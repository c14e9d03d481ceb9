// An owner has at most 8 connections, so that one key can't keep other owners from objecting.
import server/scenarios { close, stored_rows, write_bytes }
import ./scene {
  ask, enroll_ann, fill_disk, name_friends, open_claim, reserve_size, send, with_relay,
}

with scenarios

// Opens attempt 1, and gives the scene ann's key. She isn't connected.
fn with_attempt(scene: fn(Str)) {
  with_relay(() => {
    key = enroll_ann()
    _ = name_friends(["bob elm", "cy oak"])
    _ = open_claim("claimant")
    close("ann")
    scene(key)
  })
}

// Returns whether the connection has been replaced. If not, it has to be open, and quiet.
fn is_replaced(connection: Str) -> Bool {
  news = write_bytes(connection, "", 100ms)
  expect news.bytes() == if news.is_closed() { "ERR replaced\n" } else { "" }
  news.is_closed()
}

fn replaced_among(numbers: [Int]) -> List<Int> { numbers.filter(number => is_replaced("{number}")) }

test "an owner's ninth connection replaces the oldest, even on a full disk" {
  with_attempt(key => {
    if each(false, true) { fill_disk() }
    (rows, reserve) = (stored_rows(), reserve_size())
    welcome: List<Text> = ["OK", "* ATTEMPT 1 gathering"]
    for number in 1..=8 { expect send("{number}", "OWNER ann {key}") == welcome }
    expect ask("thief", "OWNER ann guess") == "ERR denied"
    expect replaced_among([1, 2, 3, 4, 5, 6, 7, 8]) == []

    expect send("9", "OWNER ann {key}") == welcome
    expect replaced_among([1, 2, 3, 4, 5, 6, 7, 8, 9]) == [1]
    close("5")
    expect send("10", "OWNER ann {key}") == welcome
    expect replaced_among([2, 3, 4, 6, 7, 8, 9, 10]) == []

    expect stored_rows() == rows and reserve_size() >= reserve
    expect ask("2", "OBJECT") == "OK 1"
  })
}
