// Parses a line into a request, and has the forms that replies share. README.md describes the
// commands.
import ./rejection { Rejection }
import ./state { Shot, Show }
import ./terms { FrameNumber, Level, Name, Revision, RunId, ShowLength, Span, View, ViewCount }

pub type Request = query(Query) | artist(ArtistCommand) | machine(MachineCommand)

pub type Query =
  | shows
  | runs
  | shots(show: Name)
  | frame(show: Name, number: FrameNumber)
  | preview(show: Name, part: Span?)
  | stretches(show: Name, shortest: ShowLength, part: Span?)
  | failed(show: Name, part: Span?)
  | priorities(show: Name)
  | eta(show: Name, part: Span?)

pub type ArtistCommand =
  | add_show(name: Name, show: Show)
  | add_shot(shot: Shot, revision: Revision)
  | edit_shot(show: Name, shot: Name, span: Span, revision: Revision)
  | drop_shot(show: Name, shot: Name)
  | drop_show(name: Name)
  | recall(machine: Name, run: RunId?)
  | retry(show: Name, shot: Name)
  | set_level(show: Name, level: Level, part: Span?)

pub type MachineCommand =
  | next(loaded_scene: Name?)
  | confirm(run: RunId, number: FrameNumber, view: View)
  | fail_frame(run: RunId, number: FrameNumber)
  | heartbeat(run: RunId)
  | leave

pub fn parse(line: [u8]) -> Request {
  text = line.utf8() else fail Rejection.unknown
  match text.words().list()[..] {
    ["SHOW", name, length, views] => :artist(:add_show(parse_name(name), parse_show(length, views)))
    ["SHOT", show, name, first, last, scene, revision] => {
      shot = Shot {
        show: parse_name(show),
        name: parse_name(name),
        span: parse_span(first, last),
        scene: parse_name(scene),
      }

      :artist(:add_shot(shot, parse_revision(revision)))
    }
    ["EDIT", show, shot, first, last, revision] => {
      span = parse_span(first, last)
      :artist(:edit_shot(parse_name(show), parse_name(shot), span, parse_revision(revision)))
    }
    ["DROP", show, shot] => :artist(:drop_shot(parse_name(show), parse_name(shot)))
    ["DROP", show] => :artist(:drop_show(parse_name(show)))
    ["RECALL", machine] => :artist(:recall(parse_name(machine), none))
    ["RECALL", machine, run] => :artist(:recall(parse_name(machine), parse_run(run)))
    ["RETRY", show, shot] => :artist(:retry(parse_name(show), parse_name(shot)))
    ["PRIORITY", show, level] => :artist(:set_level(parse_name(show), parse_level(level), none))
    ["PRIORITY", show, level, first, last] =>
      :artist(:set_level(parse_name(show), parse_level(level), parse_span(first, last)))
    ["NEXT"] => :machine(:next(none))
    ["NEXT", scene] => :machine(:next(parse_name(scene)))
    ["DONE", run, number, view] =>
      :machine(:confirm(parse_run(run), parse_frame(number), parse_view(view)))
    ["FAIL", run, number] => :machine(:fail_frame(parse_run(run), parse_frame(number)))
    ["BEAT", run] => :machine(:heartbeat(parse_run(run)))
    ["LEAVE"] => :machine(:leave)
    ["RUNS"] => :query(:runs)
    ["SHOWS"] => :query(:shows)
    ["SHOTS", show] => :query(:shots(parse_name(show)))
    ["FRAME", show, number] => :query(:frame(parse_name(show), parse_frame(number)))
    ["PREVIEW", show] => :query(:preview(parse_name(show), none))
    ["PREVIEW", show, first, last] => :query(:preview(parse_name(show), parse_span(first, last)))
    ["STRETCHES", show, shortest] =>
      :query(:stretches(parse_name(show), parse_length(shortest), none))
    ["STRETCHES", show, shortest, first, last] =>
      :query(:stretches(parse_name(show), parse_length(shortest), parse_span(first, last)))
    ["FAILED", show] => :query(:failed(parse_name(show), none))
    ["FAILED", show, first, last] => :query(:failed(parse_name(show), parse_span(first, last)))
    ["PRIORITIES", show] => :query(:priorities(parse_name(show)))
    ["ETA", show] => :query(:eta(parse_name(show), none))
    ["ETA", show, first, last] => :query(:eta(parse_name(show), parse_span(first, last)))
    [word, ..] if is_command(word) => fail Rejection.args
    else => fail Rejection.unknown
  }
}

fn is_command(word: Str) -> Bool {
  word is "SHOW" | "SHOT" | "EDIT" | "DROP" | "RECALL" | "NEXT" | "DONE" | "BEAT" | "LEAVE" | "RUNS"
    | "SHOWS" | "SHOTS" | "FRAME" | "PREVIEW" | "STRETCHES" | "FAILED" | "RETRY" | "PRIORITY"
    | "PRIORITIES" | "ETA" | "FAIL"
}

fn parse_name(word: Str) -> Name { Name.of(word) else fail Rejection.bad }

fn parse_number(word: Str) -> Int { word.parse_digits(10) else fail Rejection.bad }

fn parse_frame(word: Str) -> FrameNumber {
  FrameNumber.of(parse_number(word)) else fail Rejection.bad
}

fn parse_length(word: Str) -> ShowLength {
  ShowLength.of(parse_number(word)) else fail Rejection.bad
}

fn parse_view(word: Str) -> View { View.of(parse_number(word)) else fail Rejection.bad }

fn parse_level(word: Str) -> Level { Level.of(parse_number(word)) else fail Rejection.bad }

fn parse_run(word: Str) -> RunId { RunId(parse_number(word)) }

fn parse_revision(word: Str) -> Revision { Revision.of(parse_number(word)) else fail Rejection.bad }

fn parse_span(first_word: Str, last_word: Str) -> Span {
  first = parse_frame(first_word)
  last = parse_frame(last_word)
  if first > last { fail Rejection.bad }
  Span { first, last }
}

fn parse_show(length: Str, views: Str) -> Show {
  Show {
    length: parse_length(length),
    view_count: ViewCount.of(parse_number(views)) else fail Rejection.bad,
  }
}

// ## Replies

// A reply of several lines begins with how many follow.
pub fn listing(lines: [Text]) -> Text {
  var reply = "OK {lines.size}"
  for line in lines { reply.add("\n{line}") }

  reply
}

pub fn views_text(views: [View]) -> Text { views.map(view => "{view}").join(",") }
