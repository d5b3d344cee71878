// Parses a line into a request. README.md describes the commands.
import ./rejection { Rejection }
import ./state { Show }
import ./terms { Name, ShowLength, ViewCount }

pub type Request = query(Query) | artist(ArtistCommand)

pub type Query = | shows

pub type ArtistCommand = | add_show(name: Name, show: Show)

pub fn parse(line: [u8]) -> Request {
  text = line.utf8() else fail Rejection.unknown
  match text.words().list()[..] {
    ["SHOW", name, length, views] => :artist(:add_show(parse_name(name), parse_show(length, views)))
    ["SHOWS"] => :query(:shows)
    [word, ..] if is_command(word) => fail Rejection.args
    else => fail Rejection.unknown
  }
}

fn is_command(word: Str) -> Bool { word is "SHOW" | "SHOWS" }

fn parse_name(word: Str) -> Name { Name.of(word) else fail Rejection.bad }

fn parse_number(word: Str) -> Int { word.parse_digits(10) else fail Rejection.bad }

fn parse_show(length: Str, views: Str) -> Show {
  Show {
    length: ShowLength.of(parse_number(length)) else fail Rejection.bad,
    view_count: ViewCount.of(parse_number(views)) else fail Rejection.bad,
  }
}
