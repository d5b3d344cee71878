// Carries out each command on a State, and words its reply. Nothing here waits.
import ./protocol { ArtistCommand }
import ./shows
import ./state { State }

pub fn run_for_artist(edit state: State, command: ArtistCommand) -> Text {
  match command {
    :add_show(name, show) => {
      shows.add_show(edit state, name, show)
      "OK"
    }
    :add_shot(shot, revision) => {
      shows.add_shot(edit state, shot, revision)
      "OK"
    }
  }
}
