// Refusals that say who or what they're about. The names go to the client, and not to the log.
import error
import json
import server/http { Request, Response }

// Each `{key}` in the sentence stands for one of the values.
pub fn conflict(code: Literal, sentence: Literal, values: [(Text, Text)] = []) -> error.Error {
  error.with_sentence(error.conflict(code: "{code}"), sentence, values)
}

pub fn bad_request(code: Literal, sentence: Literal, values: [(Text, Text)] = []) -> error.Error {
  error.with_sentence(error.bad_request(code: "{code}"), sentence, values)
}

pub fn require_no_repeats(labels: [Text]) {
  var seen = Set<Text>()
  for label in labels {
    if not seen.add(label) {
      fail bad_request("listed_twice", `{label} is listed twice.`, [("label", label)])
    }
  }
}

pub fn respond(request: Request, failure: error.Error) -> Response {
  (sentence, values) = failure.sentence() else return http.coded_errors(request, failure)
  var about = json.object()
  for (key, value) in values { about = about.put(key, value) }

  body = json.object()
    .put("error", failure.client_code())
    .put("message", filled(sentence, Map.of_pairs(values)))
    .object("about", about)

  http.json(failure.status, body.finish())
}

fn filled(sentence: Str, values: Map<Text, Text>) -> Text {
  var text = ""
  for part in sentence.split('}') {
    (words, placeholder) = part.cut('{')
    text.add(words)
    if placeholder is some(key) { text.add(json.quote(values[key])) }
  }

  text
}

expect filled(`{a} has {b}.`, Map.of_pairs([("a", `{b}`), ("b", "x")])) == `"{b}" has "x".`

pub fn has_moved(id: Str) -> error.Error {
  conflict("user_has_moved", `{user} has already moved.`, [("user", id)])
}

pub fn already_in_wave(id: Str, wave: Str) -> error.Error {
  about: List<(Text, Text)> = [("user", id), ("wave", wave)]
  conflict("already_in_wave", `{user} is already in the wave {wave}.`, about)
}
