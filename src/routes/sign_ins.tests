import json
import server/scenarios { anonymous, kill, move_clock, start, stored_rows }
import ../scenes { at_home, at_work, front_end, staff, with_server }

with scenarios

const ann_at_work = `{"issuer":"sso","subject":"ann","employer":"acme","addresses":["a@acme.test"]}`

test "an identity is known by its issuer and subject, even after a crash" {
  with_server(() => {
    first = front_end().post("/sign-ins", ann_at_work).text_at("identity")
    kill()
    start([])
    renamed = ann_at_work.replace("a@", "b@")
    expect front_end().post("/sign-ins", renamed).text_at("identity") == first

    elsewhere = ann_at_work.replace("sso", "mail")
    expect front_end().post("/sign-ins", elsewhere).text_at("identity") != first
  })
}

test "only the front end reports sign-ins" {
  with_server(() => {
    expect anonymous().post("/sign-ins", ann_at_work).status() == 401
    expect staff().post("/sign-ins", ann_at_work).status() == 403
    expect at_home("ann").client.post("/sign-ins", ann_at_work).status() == 403
  })
}

test "a report has to name the identity's employer, which never changes" {
  with_server(() => {
    expect front_end().post("/sign-ins", ann_at_work).status() == 201
    for other in [`"globex"`, "null"] {
      expect front_end().post("/sign-ins", ann_at_work.replace(`"acme"`, other)).status() == 409
    }

    unsaid = ann_at_work.replace(`"employer":"acme",`, "")
    expect front_end().post("/sign-ins", unsaid).text_at("field") == "employer"
  })
}

test "a session ends when the customer signs out, or after 12 hours" {
  with_server(() => {
    (phone, laptop) = (at_home("ann"), at_home("ann"))
    expect phone.client.delete("/me/session").status() == 204
    expect phone.client.get("/me").status() == 401

    move_clock(11h + 59m)
    expect laptop.client.get("/me").status() == 200
    move_clock(1m)
    expect laptop.client.get("/me").status() == 401

    _ = at_work("bo")
    expect stored_rows("sessions").size == 1
  })
}

test "an identity's oldest session ends when it has too many" {
  with_server(() => {
    all = List.filled_by(sign_ins.max_sessions + 1, _ => at_home("ann"))
    expect all[0].client.get("/me").status() == 401 and all[1].client.get("/me").status() == 200
  })
}

test "a report's addresses have to be addresses, and may repeat" {
  with_server(() => {
    expect front_end().post("/sign-ins", ann_at_work.replace("@", " ")).status() == 400
    twice = ann_at_work.replace("[", `["A@acme.test","a@acme.test",`)
    for report in [twice, ann_at_work] {
      expect front_end().post("/sign-ins", report).status() == 201
    }
  })
}

test "a report has at most ten addresses" {
  with_server(() => {
    for (count, status) in [(10, 201), (11, 400)] {
      addresses = json.encode(List.filled_by(count, i => "a{i}@acme.test"))
      report = ann_at_work.replace(`["a@acme.test"]`, addresses)
      expect front_end().post("/sign-ins", report).status() == status
    }
  })
}

test "one unusual address refuses the whole sign-in" {
  with_server(() => {
    report = ann_at_work.replace(`"a@acme.test"`, `"ann@x.example","ann@corp"`)
    expect front_end().post("/sign-ins", report).status() == 400
    expect staff().get("/accounts?issuer=sso&subject=ann").status() == 404
  })
}
