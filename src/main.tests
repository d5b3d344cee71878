// These tests run the real main on a simulated network, disk and clock.
import server/scenarios { close, power_loss, start, write_bytes }

with scenarios

fn token_of(name: Str) -> Text { "0123456789abcdef-{name}" }

fn roster_of(names: [Str]) -> Text { names.map(name => "{name}:{token_of(name)}").join(",") }

// Ann is an artist, and m0, m1 and m2 are machines.
fn with_server(scenario: fn()) {
  artists = "ARTISTS={roster_of(["ann"])}"
  machines = "MACHINES={roster_of(["m0", "m1", "m2"])}"
  scenarios.run(main, settings: ["--listen", "127.0.0.1:8090", artists, machines], scenario)
}

fn greeting_of(name: Str) -> Text {
  "{if name == "ann" { "ARTIST" } else { "MACHINE" }} {token_of(name)}"
}

// Sends a line on the named connection, which stays open. Returns the reply, which is empty if
// there wasn't one.
fn send(connection: Str, line: Str) -> Text {
  write_bytes(connection, "{line}\n", 10s).bytes().utf8_lossy().trim_end()
}

// Connects, signs in, makes one request and hangs up.
fn call(name: Str, request: Str) -> Text {
  reply = if send(name, greeting_of(name)) == "OK" { send(name, request) } else { "" }
  close(name)
  reply
}

test "a show survives a power failure" {
  with_server(() => {
    expect call("ann", "SHOW orion 100 6") == "OK"
    power_loss()
    start([])
    expect call("ann", "SHOWS") == "OK 1\norion 100 6"
    expect call("ann", "SHOW orion 100 6") == "ERR exists"
  })
}

test "a line that isn't a command closes the connection, and the lines after it aren't run" {
  with_server(() => {
    reply = write_bytes("script", "{greeting_of("ann")}\nHELLO\nSHOW orion 100 6\n", 1s)
    expect reply.bytes() == "OK\nERR unknown\n"
    expect reply.is_closed()
    expect call("ann", "SHOWS") == "OK 0"
  })
}

test "nothing runs without the right token" {
  with_server(() => {
    for greeting in [
      "SHOWS",
      "ARTIST",
      "ARTIST guess",
      "ARTIST {token_of("m0")}",
      "MACHINE {token_of("ann")}",
    ] {
      reply = write_bytes(greeting, "{greeting}\nSHOW orion 100 6\n", 1s)
      expect reply.bytes() == "ERR denied\n"
      expect reply.is_closed()
    }

    expect call("ann", "SHOWS") == "OK 0"
  })
}

test "a machine may read the shows, but not change them" {
  with_server(() => {
    expect call("m0", "SHOW orion 100 6") == "ERR denied"
    expect call("m0", "SHOWS") == "OK 0"
  })
}
