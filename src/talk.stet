// Handles one connection: a greeting that says who is calling, and then that caller's requests.
import error
import net
import server/auth_throttle
import server/config
import server/listener { Connection }
import ./access_keys
import ./callers { Caller }
import ./owner
import ./protocol { Greeting }
import ./refusal { Refusal }
import ./state { database }
import ./team

const max_line_size = 2_048

pub const options: listener.Options = listener.Options {
  idle_timeout: 30s,  // This only applies until the greeting.
  read_timeout: 30s,
  request_read_timeout: 30s,
  shutdown_timeout: 4s,
  files_per_connection: 0,
}

pub fn handle_connection(edit connection: Connection, team_tokens: config.Tokens) {
  converse(edit connection, team_tokens) catch e {
    match e {
      Refusal(reason) => connection.send("ERR {reason.name}\n")
      error.Error(failure) => {
        Log.line("can't save a change: {failure}")
        connection.send("ERR down\n")
      }
      listener.EndReason(reason) => fail reason
    }
  }
}

// Any failure here ends the connection.
fn converse(edit connection: Connection, team_tokens: config.Tokens) {
  connection.mark_idle()
  greeting = protocol.parse_greeting(text_of(connection.read_line(max_line_size)))
  caller = sign_in(connection, greeting, team_tokens)
  connection.send("OK\n")
  connection.idle_timeout = forever
  loop {
    connection.mark_idle()
    line = connection.read_line(max_line_size)
    reply = respond(caller, line) catch Refusal(reason) {
      if reason is :denied { fail reason }
      "ERR {reason.name}"
    }

    connection.send("{reply}\n")
  }
}

fn sign_in(connection: Connection, greeting: Greeting, team_tokens: config.Tokens) -> Caller {
  caller: Caller = match greeting {
    :team(token) => match auth_throttle.verify_token_text(connection.socket, token, team_tokens) {
      :valid(_) => :team
      :invalid => fail Refusal.denied
      :try_later => fail Refusal.later
    }
    :owner(account, key) => :owner(account, access_keys.hash(key))
  }

  caller.check(database.state())
  caller
}

fn respond(caller: Caller, line: [u8]) -> Text {
  request = text_of(line)
  state.change((draft, tx) => {
    caller.check(draft)
    match caller {
      :team => team.run(edit draft, protocol.parse_team(request))
      :owner(account, _) => owner.run(edit draft, account, protocol.parse_owner(request), tx.now)
    }
  })
}

fn text_of(line: [u8]) -> Text { line.utf8() else fail Refusal.bad }

pub fn send_goodbye(socket: net.Conn, reason: listener.EndReason) {
  match reason {
    :full => _ = Net.write(socket, "ERR full\n")
    :too_long => _ = Net.write(socket, "ERR long\n")
    :draining | :idle | :stopped(_) | :closed | :aborted => {}
  }
}
