// vouch --listen HOST:PORT [OPTIONS]
//
// An account recovery relay. README.md describes its protocol.
import cli
import net
import system
import tasks
import tls
import server/config
import server/listener
import server/saved_state
import ./attempts { Attempt }
import ./calls
import ./claimant
import ./friend
import ./greetings { Setup }
import ./owner
import ./owner_slots { OwnerSlots, Slots }
import ./private_replies
import ./requests
import ./sessions
import ./support { FriendsNeeded, Policy }
import ./state { State, database }
import ./switchboard { Switchboard }
import ./talk
import ./team
import ./ticker { Ticker }
import ./timers
import ./uptime { Startup, Uptime }

// Lets friends vouch for someone who is locked out. TEAM_TOKENS holds the recovery team's tokens,
// as name:token pairs with commas between them.
data Options is cli.Cli {
  listen: net.Address,          // where clients connect
  data: cli.File?,              // the folder that holds the relay's data (data by default)
  cert: cli.File?,              // a certificate chain in PEM, to serve over TLS
  key: cli.File?,               // that certificate's private key
  needed: FriendsNeeded = 2,    // how many independent friends are enough
  half_after: Duration = 168h,  // how long a friend counts for nothing, from first signing in
  full_after: Duration = 720h,  // how long until a new friend counts in full, and not for half
  patience: Duration = 30m,     // how long a friend has before another is asked as well
  wait: Duration = 72h,         // how long the owner has to object, once there's enough support
}
  where (cert is none) == (key is none), "--cert and --key go together",
    0s <= half_after <= full_after, "--half-after has to be from 0s to --full-after",
    patience > 0s and wait > 0s, "--patience and --wait have to be more than 0s"

// Every attempt is opened under the flags that the relay was started with.
claim before attempts.open(_, policy, _) {
  any cli.read<Options>(_, _, _, _, _) returned options {
    policy.friends_needed == options.needed
      and policy.half_after == options.half_after
      and policy.full_after == options.full_after
      and policy.patience == options.patience
      and policy.wait == options.wait
  }
}

// There's no way round the checks of who is calling.
claim never uses team.run except [requests.answer]
claim never uses owner.run except [requests.answer]
claim never uses friend.run except [requests.answer]
claim never uses claimant.run except [requests.answer]
claim never uses requests.answer except [sessions.serve]
claim never uses sessions.serve except [talk.converse]

// Only these can move an attempt on, and each claims which events it may send. So only a friend
// gives a verdict, only the team an approval, and only a claimant a withdrawal.
claim never uses Attempt.apply except [State.apply]
claim never uses Attempt.carry_over except [timers.start]

claim never uses State.apply except [
  team.run,
  owner.run,
  friend.run,
  claimant.run,
  friend.record_sign_in,
  calls.confirm_delivery,
  timers.step,
  timers.end_first_waits,
]

// Nothing else can move the count of running time.
claim never uses Uptime.set except [Ticker.tick, Uptime.begin_wait]

// There's no other way to post a message, to read one, or to have one count as delivered.
claim never uses Switchboard.post except [requests.answer]
claim never uses Switchboard.undelivered except [sessions.serve]
claim never uses calls.confirm_delivery except [sessions.deliver_messages]
claim never uses sessions.deliver_messages except [sessions.attend]

fn Options.policy(self) -> Policy {
  Policy {
    friends_needed: @needed,
    half_after: @half_after,
    full_after: @full_after,
    patience: @patience,
    wait: @wait,
  }
}

fn Options.load_identity(self) -> tls.Identity? {
  config.load_identity((try @cert).path(), (try @key).path())
}

fn serve(address: net.Address, setup: Setup, identity: tls.Identity?) {
  has_listened = listener.serve(
    address.host,
    address.port,
    talk.options,
    port => Console.line("listening on {address.line_with_port(port)}"),
    connection => talk.handle_connection(edit connection, setup, identity),
    talk.send_goodbye,
    background: timers.run,
  )
  if not has_listened { tasks.quit(1) }
}

// The exit code is 2 for a bad setting, 3 if the data is in use, 4 if it's damaged, and 1 for any
// other failure.
fn main() {
  system.private_file_modes()
  options = cli.read<Options>("vouch")
  team_tokens = config.tokens_from_env("TEAM_TOKENS")
  setup = Setup { team_tokens, policy: options.policy() }
  identity = options.load_identity()
  data: Path = options.data?.path() else "data"
  with saved_state.Store = database.open_in(data, saved_state.Options {}), OwnerSlots = Slots() {
    database.upkeep().run(() => {
      with Startup = timers.start() { serve(options.listen, setup, identity) }
    })
  }
}
