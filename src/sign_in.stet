// Finds out who is on a connection. Its first line is `ARTIST token` or `MACHINE token`.
import net
import server/auth_throttle
import server/config
import ./terms

pub type Caller = artist(name: Text) | machine(name: Text)

pub type Roster { artists: config.Tokens, machines: config.Tokens }

pub fn read_roster() -> Roster {
  artists = config.tokens_from_env("ARTISTS")
  machines = config.tokens_from_env("MACHINES")
  if artists.overlaps(machines) {
    fail config.exit_error(2, "ARTISTS and MACHINES can't share a token")
  }

  // A name is one word of a reply.
  if not (artists.names() + machines.names()).all(name => terms.Name.of(name) is not none) {
    fail config.exit_error(2, "a name in ARTISTS or MACHINES isn't a valid name")
  }

  Roster { artists, machines }
}

pub fn Roster.identify(self, socket: net.Conn, line: [u8]) -> Caller? {
  match (try line.utf8()).words().list()[..] {
    ["ARTIST", token] => :artist(try owner_of(socket, token, @artists))
    ["MACHINE", token] => :machine(try owner_of(socket, token, @machines))
    else => none
  }
}

fn owner_of(socket: net.Conn, token: Str, tokens: config.Tokens) -> Text? {
  match auth_throttle.verify_token_text(socket, token, tokens) {
    :valid(name) => name
    :invalid | :try_later => none
  }
}
