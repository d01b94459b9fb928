// These tests run the real server on a simulated network, disk and clock.
import server/scenarios { TestClient, anonymous, as_user, kill, start }

with scenarios

const front_end_token = "front-end-token-for-tests"

fn with_server(scene: fn()) {
  scenarios.run(main, settings: ["FRONT_END_TOKENS=web:{front_end_token}"], scene)
}

fn front_end() -> TestClient {
  as_user("front end").with_header("authorization", "Bearer {front_end_token}")
}

const ann_at_work = `{"issuer":"sso","subject":"ann","employer":"acme","addresses":["a@acme.test"]}`

test "an identity is known by its issuer and subject, even after a crash" {
  with_server(() => {
    first = front_end().post("/sign-ins", ann_at_work).text_at("identity")
    kill()
    start([])
    renamed = ann_at_work.replace("a@", "b@")
    expect front_end().post("/sign-ins", renamed).text_at("identity") == first

    elsewhere = ann_at_work.replace("sso", "mail")
    expect front_end().post("/sign-ins", elsewhere).text_at("identity") != first
  })
}

test "only the front end reports sign-ins" {
  with_server(() => {
    expect anonymous().post("/sign-ins", ann_at_work).status() == 401
  })
}

test "a report has to name the identity's employer, which never changes" {
  with_server(() => {
    expect front_end().post("/sign-ins", ann_at_work).status() == 201
    for other in [`"globex"`, "null"] {
      expect front_end().post("/sign-ins", ann_at_work.replace(`"acme"`, other)).status() == 409
    }

    unsaid = ann_at_work.replace(`"employer":"acme",`, "")
    expect front_end().post("/sign-ins", unsaid).text_at("field") == "employer"
  })
}
