// Tests of the server as a whole. Each feature's own scenes are beside its module.
import server/scenarios { anonymous }
import ./helpers { administrator, with_server }

with scenarios

test "only an administrator gets in" {
  with_server(() => {
    expect anonymous().post("/directories/source", `{}`).status() == 401
    expect administrator("eve").post("/directories/source", `{}`).status() == 401
    expect administrator("max").post("/directories/source", `{}`).status() == 200
  })
}
