// These tests send requests to a plain State, with no server around it.
import ./queries

type Farm { state: State = State {} }

// Handles an artist's request as talk.stet does. A rejected request's draft is discarded.
fn Farm.artist(edit self, line: Str) -> Text {
  var draft = copy @state
  reply = respond(edit draft, line) catch reason { return "ERR {reason.name}" }
  @state = draft
  reply
}

fn respond(edit state: State, line: Str) -> Text {
  match protocol.parse(line) {
    :query(query) => queries.answer(state, query)
    :artist(command) => run_for_artist(edit state, command)
  }
}

fn farm_after(lines: [Str]) -> Farm {
  var farm = Farm {}
  for line in lines { expect farm.artist(line) == "OK" }

  farm
}

// ## Shots

test "a show's shots are listed in the order in which they play" {
  var farm = farm_after([
    "SHOW orion 100 3",
    "SHOW orion2 100 1",
    "SHOT orion outro 60 99 stars 1",
    "SHOT orion intro 0 49 nebula 4",
    "SHOT orion2 intro 0 49 nebula 1",
  ])
  expect farm.artist("SHOTS orion") == "OK 2\nintro 0 49 nebula 0\noutro 60 99 stars 0"
  expect farm.artist("FRAME orion 49") == "OK intro 4 waiting 0,1,2"
  expect farm.artist("FRAME orion 50") == "ERR missing"
  expect farm.artist("FRAME orion 100") == "ERR outside"
  expect farm.artist("SHOTS lyra") == "ERR missing"
}

test "a shot has to fit in a free part of its show" {
  var farm = farm_after(["SHOW orion 100 3", "SHOW long 60000 1", "SHOT orion intro 10 19 sky 1"])
  for (line, reply) in [
    ("SHOT lyra b 0 9 sky 1", "ERR missing"),
    ("SHOT orion b 90 100 sky 1", "ERR outside"),
    ("SHOT orion intro 20 29 sky 1", "ERR exists"),
    ("SHOT orion b 0 10 sky 1", "ERR overlap"),
    ("SHOT orion b 19 29 sky 1", "ERR overlap"),
    ("SHOT orion b 10 10 sky 1", "ERR overlap"),
    ("SHOT orion b 0 99 sky 1", "ERR overlap"),
    ("SHOT long b 0 50000 sky 1", "ERR bad"),
    ("SHOT orion before 0 9 sky 1", "OK"),
    ("SHOT orion after 20 99 sky 1", "OK"),
  ] {
    expect farm.artist(line) == reply
  }
}
