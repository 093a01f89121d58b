// What the scenes share. They run the real server on a simulated network, disk and clock.
import server/scenarios { Reply, TestClient, as_user }
import ./main

pub fn with_server(scene: fn()) {
  tokens = "ADMIN_TOKENS=ada:ada-0123456789abcdef,max:max-0123456789abcdef"
  scenarios.run(main.main, settings: [tokens], scene)
}

pub fn administrator(name: Str) -> TestClient {
  as_user(name).with_header("authorization", "Bearer {name}-0123456789abcdef")
}

pub fn ada() -> TestClient { administrator("ada") }

pub fn load(company: Str, batch: Str) -> Reply { ada().post("/directories/{company}", batch) }

// A refusal's status and code, as in "409 name_taken".
pub fn refusal(reply: Reply) -> Text { "{reply.status()} {reply.text_at("error")}" }
