// domequeue --listen HOST:PORT
//
// A render queue for dome shows. README.md describes its settings and its protocol.
import cli
import net
import system
import tasks
import server/listener
import server/saved_state
import ./sign_in { Roster }
import ./silence
import ./state { database }
import ./talk

// Every change is a signed-in caller's request or the end of a silent machine's run, so their
// claims cover them all.
claim never uses saved_state.Database.change except [talk.respond, silence.requeue_if_lost]
claim never uses talk.respond except [talk.handle_connection]

data Options is cli.Cli {
  listen: net.Address,  // where artists and render machines connect
}

fn serve(address: net.Address, roster: Roster) {
  has_listened = listener.serve(
    address.host,
    address.port,
    talk.options,
    port => Console.line("listening on {address.line_with_port(port)}"),
    connection => talk.handle_connection(edit connection, roster),
    talk.send_goodbye,
    background: silence.watch,
  )
  if not has_listened { tasks.quit(1) }
}

fn main() {
  system.private_file_modes()  // so that this machine's other users can't read what it saves
  options = cli.read<Options>("domequeue")
  roster = sign_in.read_roster()

  // A PRIORITY saves each frame that it changes. With their failures, that can be hundreds of MB.
  saving = saved_state.Options { max_change_bytes: system.no_limit }
  with saved_state.Store = database.open(saving) {
    database.upkeep().run(() => serve(options.listen, roster))
  }
}
