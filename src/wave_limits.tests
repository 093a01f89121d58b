import server/scenarios
import ./helpers { ada, load, plan_wave, refusal, run_wave, with_server }
import /test/support/entries { group, user }

with scenarios

fn load_wide_group(size: Int) {
  expect load("source", groups: [group("wide", List.filled_by(size, at => "r{at}"))]).status()
    == 200
}

test "a wave with too many grants is refused, even if it grew after it was planned" {
  with_server(() => {
    load_wide_group(1_000)
    ids = List.filled_by(501, at => "u{at}")
    expect load("source", users: ids.map(id => user(id, id, ["wide"]))).status() == 200
    expect refusal(plan_wave("all", ids)) == "409 wave_too_large"

    load_wide_group(1)
    expect plan_wave("all", ids).status() == 201
    load_wide_group(1_000)
    expect refusal(run_wave("all")) == "409 wave_too_large"
    expect ada().delete("/waves/all/users/u0").status() == 204
    expect refusal(run_wave("all")) == "409 loss_not_accepted"
  })
}
