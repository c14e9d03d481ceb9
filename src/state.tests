// These tests break each rule in `State.rules` on purpose, which the commands never do.
import ./access_keys { hash }
import ./accounts { Friend }
import ./claimant
import ./support { Policy }

const now = Moment.epoch() + 720h

// Returns whether the rules allow this edit, when attempt 1 has ended and attempt 2 is open.
fn is_allowed(make_edit: fn(edit State) fails Refusal) -> Bool {
  var before = State {}
  friends = ["bob", "cy"].map(name => Friend {
    name,
    named: Moment.epoch(),
    ties: [:household(name)],
    invitation: none,
  })

  before.accounts.put("ann", Account { owner_key: hash("owner"), friends })
  applicant = Applicant { ticket: hash("ticket"), contact: "call me", source: "192.0.2.7" }
  for _ in 0..2 {
    _ = claimant.open_case(edit before, "ann", applicant, Policy {}, now)
  }

  before.apply(("ann", 1), :objection, now)

  var after = copy before, tx = saved_state.fake_tx("", now)
  make_edit(edit after)
  saved_state.run_rules(before, after, edit tx)
  tx.broken_rule is none
}

test "an attempt that has ended can be forgotten, but not replaced" {
  expect is_allowed(state => state.cases.remove(("ann", 1)))
  expect not is_allowed(state => {
    open = state.case(("ann", 2))
    state.cases.put(("ann", 1), open)
  })
}

test "an account's friends can't change behind an open attempt's back" {
  expect not is_allowed(state => state.edit_account("ann", ann => ann.remove_friend("cy")))
  expect not is_allowed(
    state => state.edit_account("ann", ann => ann.declare_tie("cy", :household("bob")))
  )
  expect is_allowed(state => {
    state.edit_account("ann", ann => ann.declare_tie("cy", :household("bob")))
    state.regroup("ann", now)
  })
}

test "a claimant who hasn't been recommended can't be given the account" {
  expect not is_allowed(state => state.edit_account("ann", ann => {
    ann.owner_key = hash("ticket")
  }))
}
