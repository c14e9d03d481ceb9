// Handles one connection: a greeting that says who is calling, and then that caller's session.
import error
import net
import tls
import server/listener { Connection }
import ./greetings { Setup }
import ./places
import ./protocol { max_line_size, text_of }
import ./refusal { Refusal }
import ./sessions

pub const options: listener.Options = listener.Options {
  idle_timeout: 30s,  // This only applies until the greeting.
  read_timeout: 30s,
  request_read_timeout: 30s,
  shutdown_timeout: 4s,
  files_per_connection: 0,
  memory_per_connection: 64 << 10,  // This allows for TLS.
}

pub fn handle_connection(edit connection: Connection, setup: Setup, identity: tls.Identity?) {
  if identity is some(own) {
    connection.start_tls(socket => Tls.accept(socket, own, [], none) is :secured)
  }

  converse(edit connection, setup) catch e {
    connection.write_timeout = places.time_to_leave
    match e {
      Refusal(reason) => connection.send("ERR {reason.name}\n")
      error.Error(failure) => {
        Log.line("can't save a change: {failure}")
        connection.send("ERR down\n")
      }
      listener.EndReason(reason) => fail reason
    }
  }
}

// Any failure here ends the connection.
fn converse(edit connection: Connection, setup: Setup) {
  claim before sessions.serve(_, caller, _) {
    any greetings.admit(_, _, _) returned admission { admission.1 == caller }
  }

  connection.mark_idle()
  greeting = protocol.parse_greeting(text_of(connection.read_line(max_line_size)))
  (welcome, admitted) = greetings.admit(connection, greeting, setup)
  caller = admitted else return connection.send("{welcome}\n")
  connection.idle_timeout = forever
  sessions.serve(edit connection, caller, welcome)
}

pub fn send_goodbye(socket: net.Conn, reason: listener.EndReason) {
  match reason {
    :full => _ = Net.write(socket, "ERR full\n")
    :too_long => _ = Net.write(socket, "ERR long\n")
    :draining | :idle | :stopped(_) | :closed | :aborted => {}
  }
}
