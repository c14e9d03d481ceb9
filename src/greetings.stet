// Decides who a new connection is, from its first line.
import addr
import server/auth_throttle
import server/config
import server/listener { Connection }
import server/rate
import ./access_keys
import ./callers { Caller, has_key }
import ./claimant
import ./friend
import ./protocol { Greeting }
import ./refusal { Refusal }
import ./state { Applicant, database }
import ./support { Policy }

// A claim needs no key, so this slows down anyone who is fishing for accounts.
const claims = rate.Rate { name: "claims", n: 60, per: 1h }

pub data Setup { team_tokens: config.Tokens, policy: Policy }

// Returns the reply to the greeting, and the caller if the connection is to stay open.
pub fn admit(connection: Connection, greeting: Greeting, setup: Setup) -> (Text, Caller?) {
  // The caller is who the greeting named, with the hash of the key that it gave.
  claim if succeeds and result.1 is some(caller) {
    match greeting {
      :team(token) => caller is :team(member)
        and auth_throttle.verify_token_text(
          token: token,
          tokens: setup.team_tokens,
        ) returned :valid(member)
      :owner(account, key) => caller == :owner(account, access_keys.hash(key))
      :friend(account, name, key, _) => caller == :friend(account, name, access_keys.hash(key))
      :resume(id, ticket) => caller == :claimant(id, access_keys.hash(ticket))
      :new_claim(_, _) => caller is :claimant(id, _) and claimant.open_case returned id
      :join(_, _, _) => false
    }
  }

  // Nobody can add a device to a friend without that friend's key.
  claim before friend.record_sign_in(draft, account, name, _, _) {
    greeting is :friend(_, _, key, _)
      and has_key(:friend(account, name, access_keys.hash(key)), draft)
  }

  // A friend is only let in once the device that they named has been saved.
  claim if succeeds and greeting is :friend(account, name, _, device) {
    friend.record_sign_in(account: account, name: name, device: device) returned _
  }

  match greeting {
    :team(token) => match auth_throttle.verify_token_text(
      connection.socket, token, setup.team_tokens,
    ) {
      :valid(member) => ("OK", :team(member))
      :invalid => fail Refusal.denied
      :try_later => fail Refusal.later
    }
    :owner(account, key) => sign_in(:owner(account, access_keys.hash(key)))
    :join(account, name, invitation) => {
      key = state.change((draft, tx) => friend.join(edit draft, account, name, invitation, tx.now))
      ("OK {key}", none)
    }
    :friend(account, name, key, device) => {
      caller = Caller.friend(account, name, access_keys.hash(key))
      state.change((draft, tx) => {
        caller.check(draft)

        // Objections need the store's reserve too, so it's only for those with a verdict to give.
        if friend.is_taking_part(draft, account, name) { tx.allow_when_full() }
        friend.record_sign_in(edit draft, account, name, device, tx.now)
      })

      ("OK", caller)
    }
    :resume(id, ticket) => sign_in(:claimant(id, access_keys.hash(ticket)))
    :new_claim(account, contact) => {
      source = source_of(connection.address() else fail listener.EndReason.closed)
      if not rate.spend(claims, source, 1) { fail Refusal.later }
      (id, ticket) = state.change((draft, tx) => {
        drawn = claimant.draw_ticket(draft, account)
        applicant = Applicant { ticket: access_keys.hash(drawn), contact, source }
        (claimant.open_case(edit draft, account, applicant, setup.policy, tx.now), drawn)
      })

      ("OK {id.1} {ticket}", :claimant(id, access_keys.hash(ticket)))
    }
  }
}

fn sign_in(caller: Caller) -> (Text, Caller?) {
  caller.check(database.state())
  ("OK", caller)
}

// One client often has a whole IPv6 /48. The listener's own key for that changes with each restart,
// so it can't be saved.
fn source_of(address: addr.Addr) -> Text {
  match address.unmapped() {
    :v4(bits) => "{addr.Addr.v4(bits)}"
    :v6(high, _) => "{addr.Addr.v6(high & 0xffff_ffff_ffff_0000, 0)}/48"
  }
}

expect source_of(addr.parse("2001:db8:1:2::9") else panic("it's valid")) == "2001:db8:1::/48"
expect source_of(addr.parse("::ffff:192.0.2.7") else panic("it's valid")) == "192.0.2.7"
