// Handles one connection. A change gets its reply only once it's on disk, and a query sees only
// what's on disk.
import cores
import error
import net
import server/listener
import server/rules
import server/saved_state
import ./commands
import ./protocol
import ./queries
import ./rejection { Rejection }
import ./sign_in { Caller, Roster }
import ./silence { Calls }
import ./state { database }

const max_line_size = 1_024

// The most that a query takes, which is for the stretches of a long show with every other frame
// ready.
const query_memory = 16 << 20

pub const options: listener.Options = listener.Options {
  files_per_connection: 0,
  idle_timeout: 10m,
  request_read_timeout: 30s,
  shutdown_timeout: 4s,
}

pub fn handle_connection(edit connection: listener.Connection, roster: Roster) {
  // Nothing runs before a sign-in, or for anyone but the caller who signed in.
  claim before respond(_, asker, _) {
    last Roster.identify(_, _, _) returned found and found == asker
  }

  connection.mark_idle()
  first_line = connection.read_line(max_line_size)
  caller =
    roster.identify(connection.socket, first_line) else return connection.send("ERR denied\n")
  connection.send("OK\n")

  var outbox = silence.Outbox()
  loop {
    connection.mark_idle()  // A shutdown doesn't wait for a connection that is between requests.
    line = connection.read_line(max_line_size)
    reply = respond(edit connection, caller, line) catch e {
      match e {
        // The client may be speaking another protocol, so its later lines mustn't run as commands.
        Rejection(:unknown) => return connection.send("ERR unknown\n")
        Rejection(reason) => Reply { text: "ERR {reason.name}" }
        listener.EndReason(reason) => fail reason
        error.Error(failure) => {
          Log.line("can't save a change: {failure}")
          return connection.send("ERR down\n")
        }
      }
    }

    connection.send("{reply.text}\n")
    if caller is :machine(name) {
      outbox.note_reply(name, reply.breaks_silence, is_held_back: connection.buffered().has('\n'))
    }
  }
}

data Reply { text: Text, breaks_silence: Bool = false }

fn respond(edit connection: listener.Connection, caller: Caller, line: [u8]) -> Reply {
  // Only an artist's commands run as an artist's, and a machine only acts under its own name.
  claim before commands.run_for_artist(_, _, _) { caller is :artist(_) }
  claim before commands.run_for_machine(_, name, _, _) { caller is :machine(own) and own == name }

  // A machine's call is noted before it waits for its change.
  claim before saved_state.Database.change(_, _, _) {
    caller is :artist(_) or Calls.begin(_, _) returned _
  }

  match protocol.parse(line) {
    :query(query) => {
      connection.reserve_memory(query_memory)

      // A report may read a whole show, so other connections take turns with it.
      state = database.state()
      now = Clock.monotonic()
      text = cores.compute(() => queries.answer(state, query, now))
      Reply { text: text else fail listener.EndReason.aborted }
    }
    :artist(command) => {
      if caller is not :artist(_) { fail Rejection.denied }
      text = database.change(
        rules.no_caller(),
        (state, _) => commands.run_for_artist(edit state, command, Clock.monotonic()),
      )

      Reply { text }
    }
    :machine(command) => {
      :machine(name) = caller else fail Rejection.denied
      call = Calls.begin(name, Clock.monotonic())
      text = call.answer(() => {
        database.change(
          rules.no_caller(),
          (state, _) => commands.run_for_machine(edit state, name, command, Clock.monotonic()),
        )
      })

      Reply { text, breaks_silence: true }
    }
  }
}

pub fn send_goodbye(socket: net.Conn, reason: listener.EndReason) {
  match reason {
    :full => _ = Net.write(socket, "ERR down\n")
    :too_long => _ = Net.write(socket, "ERR unknown\n")
    :draining | :idle | :stopped(_) | :closed | :aborted => {}
  }
}
