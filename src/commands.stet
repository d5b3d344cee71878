// Carries out each request on a State, and words its reply. Nothing here waits.
import ./protocol { ArtistCommand, Query }
import ./shows
import ./state { State }

pub fn run_for_artist(edit state: State, command: ArtistCommand) -> Text {
  match command {
    :add_show(name, show) => {
      shows.add_show(edit state, name, show)
      "OK"
    }
  }
}

pub fn answer(state: State, query: Query) -> Text {
  match query {
    :shows => listing(state.shows.all()
      .to_list()
      .map(((name, show)) => { "{name} {show.length} {show.view_count}" }))
  }
}

// A reply of several lines begins with how many follow.
fn listing(lines: [Text]) -> Text {
  var reply = "OK {lines.size}"
  for line in lines { reply.add("\n{line}") }

  reply
}
