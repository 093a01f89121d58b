// How a name is written in a path. The server library refuses some even when they're escaped, such
// as ./bin, so any name can also be sent as a space and then its bytes in hex. No name begins with
// a space.
import codec
import error
import server/http { Request, WithSlashes }

pub data PathName { text: Text }

pub PathName is http.Input {
  source = :starred
  fn read(request: Request, name: Str) -> PathName {
    PathName { text: error.found(decoded(request.any_sent().read<WithSlashes>(name).text)) }
  }
}

fn decoded(segment: Str) -> Text? {
  digits = segment.strip_prefix(" ") else return segment
  (try codec.from_hex(digits)).into_text()
}

expect decoded("2e2f") == "2e2f" and decoded(" 2e2F") == "./"
expect decoded(each(" jo", " 2", " ff")) is none
