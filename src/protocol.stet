// Reads requests and writes replies. README.md describes the protocol.
import ./engine { Answer, Command }
import ./geometry { Coordinate, Line, Position }
import ./names { Name }
import ./refusal { Refusal }

pub type Request = command(Command)

// ## Requests

// Returns the token in a connection's first line.
pub fn parse_sign_in(line: [u8]) -> Text {
  text = line.utf8() else fail Refusal.unauthorized
  ["AUTH", token] = text.words().list() else fail Refusal.unauthorized
  token
}

pub fn parse(line: [u8]) -> Request {
  text = line.utf8() else fail Refusal.unknown_command
  match text.words().list() {
    ["TRANSECT", name, land_easting, land_northing, sea_easting, sea_northing] => {
      transect = parse_name(name)
      landward = parse_position(land_easting, land_northing)
      seaward = parse_position(sea_easting, sea_northing)
      :command(:define(transect, Line.between(landward, seaward) else fail Refusal.bad_ends))
    }
    ["TRANSECT", ..] => fail Refusal.syntax
    else => fail Refusal.unknown_command
  }
}

fn parse_name(word: Str) -> Name { Name.of(word) else fail Refusal.syntax }

fn parse_position(easting: Str, northing: Str) -> Position {
  Position {
    easting: parse_coordinate(easting) else fail Refusal.syntax,
    northing: parse_coordinate(northing) else fail Refusal.syntax,
  }
}

type Metres = Decimal(3)

fn parse_coordinate(word: Str) -> Coordinate? { Coordinate.of((try Metres.read(word)).units) }

// ## Replies

pub fn answer_line(answer: Answer) -> Text {
  match answer {
    :defined => "OK\n"
  }
}

pub fn refusal_line(refusal: Refusal) -> Text { "ERR {refusal.name}\n" }
