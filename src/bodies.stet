// The server library ignores a body that a handler doesn't take. But whoever sends one, such as
// {"dry_run": true}, is asking for something other than what the write would do.
import server/http { Request }
import ./refusals

// A write that takes no body takes this.
pub data NoBody {}

pub NoBody is http.Input {
  source = :body
  fn read(request: Request, _name: Str) -> NoBody {
    body = request.any_sent().body()
    if not body.is_empty() and not is_empty_object(body) {
      fail refusals.bad_request(
        "unexpected_body",
        `This request takes no body, or just an empty object.`,
      )
    }

    NoBody {}
  }
}

fn is_empty_object(body: [u8]) -> Bool {
  inside = body.trim().strip_prefix("\{")?.strip_suffix("}") else return false
  inside.trim().is_empty()
}

expect is_empty_object(each("\{}", " \{ }\r\n"))
expect not is_empty_object(each(" ", "\{", "\{}\{}", "[]", "null", `{"a":1}`))
