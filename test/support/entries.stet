// Builds the bodies of loads and of equivalences, for the scenes and the scripts. It shares nothing
// with the server's own types. What a caller leaves out is left out of the JSON.
import json { Json }

pub data Group { name: Text, grants: List<Text>, accept_for_moved: Bool? }
pub data User { id: Text, username: Text, groups: List<Text>?, grants: List<Text>? }

pub fn group(name: Str, grants: List<Text>, accept_for_moved: Bool? = none) -> Group {
  Group { name, grants, accept_for_moved }
}

pub fn user(
  id: Str,
  username: Str,
  groups: List<Text>? = none,
  grants: List<Text>? = none,
) -> User {
  User { id, username, groups, grants }
}

data Batch is Json { groups: List<Group>?, users: List<User>? }

pub fn batch(groups: List<Group>?, users: List<User>?) -> Text {
  json.encode(Batch { groups, users })
}

data Pair { source: Text, target: Text }
data Pairs is Json { pairs: List<Pair> }

// Each pair is a resource of the source's, and then its equivalent.
pub fn equivalent(pairs: [(Text, Text)]) -> Text {
  json.encode(Pairs { pairs: pairs.map(((source, target)) => Pair { source, target }) })
}
