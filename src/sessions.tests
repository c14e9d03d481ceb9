// Runs requests straight on the real store, with no connections, over a disk that has run out of
// space. full_store.tests plays whole scenes on such a disk.
import system { FakeDisk }
import server/saved_state
import ./access_keys { hash }
import ./accounts { Account }
import ./claimant
import ./friend
import ./state { Applicant }
import ./support { Policy }

with Fs, Disk, FileInfo, FileControl = FakeDisk.new()

fn longest(name: Str) -> Text { name.pad_start(64, 'x') }

// Saves an account with the most friends and attempts that it can have, and returns its owner.
fn save_largest_account() -> Caller {
  owner = Caller.owner("ann", hash("owner"))
  state.change((draft, _) => draft.accounts.put("ann", Account { owner_key: hash("owner") }))
  for seat in 0..16 {
    _ = respond(owner, "ADD {longest("{seat}")} {longest("{seat % 2}")}")
    name = longest("{seat}")
    state.change((draft, tx) => friend.record_sign_in(edit draft, "ann", name, name, tx.now))
  }

  policy = Policy { half_after: 0s, full_after: 0s }
  state.change((draft, tx) => {
    for number in 0..30 {
      applicant = Applicant {
        ticket: hash("{number}"),
        contact: "c".repeat(256),
        source: "{number}",
      }

      _ = claimant.open_case(edit draft, "ann", applicant, policy, tx.now)
    }
  })

  owner
}

// Enrolls accounts until there's no room for another.
fn fill_disk() {
  Disk.free_bytes = 0
  for number in 0..100_000 {
    _ = respond(:team("tess"), "ENROLL {longest("{number}")}") catch error.Error(failure) {
      expect failure.status == 507
      return
    }
  }

  panic("the disk never filled up")
}

test "an objection is saved when the disk is too full for anything else" {
  with saved_state.Store = database.open_in("data") {
    owner = save_largest_account()
    fill_disk()
    expect respond(owner, "OBJECT") == "OK 30"

    // Other changes can't use up what's left of the reserve.
    expect respond(:team("tess"), "ENROLL zed") fails error.Error { status: 507, .. }
  }

  Disk.restart(0)
  with saved_state.Store = database.open_in("data") {
    cases = database.state().cases.all().values()
    expect cases.size == 30 and cases.all(case => case.attempt.stage is :ended(:objected, _))
  }
}
