// Handles one connection: a greeting that says who is calling, and then that caller's requests.
import error
import net
import server/listener { Connection }
import ./callers { Caller }
import ./greetings { Setup }
import ./notices { Board }
import ./owner
import ./protocol
import ./refusal { Refusal }
import ./state { database }
import ./team

const max_line_size = 2_048

pub const options: listener.Options = listener.Options {
  idle_timeout: 30s,  // This only applies until the greeting.
  read_timeout: 30s,
  request_read_timeout: 30s,
  shutdown_timeout: 4s,
  files_per_connection: 0,
}

pub fn handle_connection(edit connection: Connection, setup: Setup) {
  converse(edit connection, setup) catch e {
    match e {
      Refusal(reason) => connection.send("ERR {reason.name}\n")
      error.Error(failure) => {
        Log.line("can't save a change: {failure}")
        connection.send("ERR down\n")
      }
      listener.EndReason(reason) => fail reason
    }
  }
}

// Any failure here ends the connection.
fn converse(edit connection: Connection, setup: Setup) {
  connection.mark_idle()
  greeting = protocol.parse_greeting(text_of(connection.read_line(max_line_size)))
  (welcome, admitted) = greetings.admit(connection, greeting, setup)
  connection.send("{welcome}\n")
  caller = admitted else return
  connection.idle_timeout = forever
  serve(edit connection, caller)
}

fn serve(edit connection: Connection, caller: Caller) {
  var shown = Board()
  loop {
    if not send_news(edit connection, caller, edit shown) { return }
    news = database.watch(now => not caller.is_valid(now) or notices.board(now, caller) != shown)
    connection.mark_idle()
    line = connection.read_line_or(max_line_size, news.key, () => news.is_due()) else continue
    reply = respond(caller, line) catch Refusal(reason) {
      if reason is :denied { fail reason }
      "ERR {reason.name}"
    }

    connection.send("{reply}\n")
  }
}

// Returns false if there will be no more.
fn send_news(edit connection: Connection, caller: Caller, edit shown: Board) -> Bool {
  saved = database.state()
  caller.check(saved)
  current = notices.board(saved, caller)
  is_finished = caller.is_finished(saved)
  connection.send(notices.changes(shown, current))
  shown = current
  not is_finished
}

fn respond(caller: Caller, line: [u8]) -> Text {
  request = text_of(line)
  state.change((draft, tx) => {
    caller.check(draft)
    match caller {
      :team => team.run(edit draft, protocol.parse_team(request))
      :owner(account, _) => owner.run(edit draft, edit tx, account, protocol.parse_owner(request))
      :friend(_, _, _) | :claimant(_, _) => fail Refusal.unknown
    }
  })
}

fn text_of(line: [u8]) -> Text { line.utf8() else fail Refusal.bad }

pub fn send_goodbye(socket: net.Conn, reason: listener.EndReason) {
  match reason {
    :full => _ = Net.write(socket, "ERR full\n")
    :too_long => _ = Net.write(socket, "ERR long\n")
    :draining | :idle | :stopped(_) | :closed | :aborted => {}
  }
}
