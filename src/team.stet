// What the recovery team can do.
import server/saved_state { Tx }
import ./access_keys
import ./accounts { Account }
import ./notices { describe_stage }
import ./protocol { TeamRequest, listing }
import ./refusal { Refusal }
import ./report
import ./state { Advice, State }
import ./words { AttemptId, Name }

// Returns the reply.
pub fn run(edit state: State, edit tx: Tx, member: Str, request: TeamRequest) -> Text {
  claim before State.apply(_, id, event, _) {
    event is :rejection | :supersession
      or (event is :approval and request is :approve(named, _) and named == id)
  }

  // An approval has to name the advice as it now stands.
  claim if succeeds and request is :approve(id, advice) { (old state).advice(id) == advice }

  claim if succeeds { state.may_follow(old state, tx.now) }
  claim if succeeds and (old state).is_valid() { state.is_valid() }

  origin = state.uptime.origin_at(tx.now)
  match request {
    :enroll(account) => enroll(edit state, account)
    :attempts(account) => {
      if not state.accounts.has(account) { fail Refusal.missing }
      listing(
        state.open_cases(account)
          .map(((id, case)) => "{id.1} {describe_stage(case.attempt, origin)}")
      )
    }
    :report(id) => listing(report.explain(state, id, origin))
    :approve(id, advice) => {
      approve(edit state, id, advice, tx.now)
      tx.log_after_commit("{member} approved attempt {id.1} on {id.0}")
      "OK"
    }
    :reject(id) => {
      state.apply(id, :rejection, tx.now)
      tx.log_after_commit("{member} rejected attempt {id.1} on {id.0}")
      "OK"
    }
  }
}

// The claimant's ticket becomes the owner's key, which signs out anyone who has the old one.
fn approve(edit state: State, id: AttemptId, advice: Advice, now: Moment) {
  claim if succeeds {
    (old state).cases.row(id) is some(was)
      and (old state).advice(id) == advice
      and state.cases.row(id)?.attempt.stage == :ended(:approved, now)
      and state.accounts.row(id.0)?.owner_key == was.applicant.ticket
  }

  // The right advice is never refused as changed.
  claim if fails Refusal.changed { (old state).advice(id) != advice }

  // An account is never handed over as "restore" while a friend's "no" is kept.
  claim if succeeds and advice is :restore { not (old state).keeps_a_no(id.0) }

  claim if succeeds { state.may_follow(old state, now) }
  claim if succeeds and (old state).is_valid() { state.is_valid() }

  if state.advice(id) is some(current) and current != advice { fail Refusal.changed }
  state.apply(id, :approval, now)

  // This step keeps the proof short.
  prove state.cases.row(id) is some(case) and case.attempt.stage == :ended(:approved, now)

  state.apply_to_open(id.0, :supersession, now)
  ticket = state.case(id).applicant.ticket
  state.edit_account(id.0, account => { account.owner_key = ticket })
}

// Until an account has friends it can be enrolled again, in case the reply with its key was lost.
fn enroll(edit state: State, name: Name) -> Text {
  if state.accounts.get(name) is some(account) and not account.friends.is_empty() {
    fail Refusal.exists
  }

  // Its earlier attempts may still be kept, so their numbers aren't used again.
  attempt_count = state.accounts.get(name)?.attempt_count else 0
  key = access_keys.generate()
  state.accounts.put(name, Account { owner_key: access_keys.hash(key), attempt_count })
  "OK {key}"
}
