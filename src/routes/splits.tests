import server/scenarios { kill, start }
import ../scenes { at_home, at_work, give_role, merge_body, staff_split, with_server }

with scenarios

test "merging and then splitting restores both accounts exactly" {
  with_server(() => {
    (home, work) = (at_home("ann"), at_work("ann"))
    for person in [home, work] {
      for name in ["theme", "language", person.identity] { person.set(name, person.identity) }
    }

    give_role(home, "wiki", "viewer")
    give_role(work, "wiki", "admin")
    give_role(work, "payroll", "member")
    originals = [home, work].map(person => person.client.get("/me").body)

    id = home.client.post("/me/merges", merge_body(work, `{"theme":"other"}`)).text_at("id")
    kill()
    start([])
    expect work.split(id).text_at("account") == work.account
    expect [home, work].map(person => person.client.get("/me").body) == originals

    for person in [home, work] {
      expect person.client.get("/me/history").text_at("items.0.what.merge") == id
    }

    expect work.split(id).status() == 404
  })
}

test "undoing an earlier merge leaves each identity with the one that it was proved beside" {
  with_server(() => {
    mistake = at_home("ann").merge(at_home("bo"))
    _ = at_home("bo").merge(at_work("bo"))
    _ = at_home("ann").merge(at_work("ann"))

    parts = staff_split(mistake)
    expect parts.text_at("accounts.0") == at_work("ann").account
    expect parts.text_at("accounts.1") == at_work("bo").account
    expect at_home("ann").identity_count() == 2 and at_home("bo").identity_count() == 2
  })
}

test "a customer can't split someone else's account" {
  with_server(() => {
    id = at_home("ann").merge(at_work("ann"))
    bo = at_home("bo")
    expect bo.split(id).status() == 404
    expect bo.client.post("/merges/{id}/split", "").status() == 403
    expect at_home("ann").identity_count() == 2
  })
}

test "a removal from before a merge doesn't hide the other side's value when a third leaves" {
  with_server(() => {
    at_home("ann").set("theme", "blue")
    at_work("ann").set("theme", "dark")
    at_home("old").set("theme", "red")
    _ = at_home("spare").merge(at_home("old"))
    at_home("spare").remove("theme")

    _ = at_work("ann").merge(at_home("ann"))
    last = at_home("ann").merge(at_home("spare"))
    expect at_home("ann").value_of("theme") == "dark"

    _ = scenes.reclaim(at_work("ann"))
    expect at_home("ann").value_of("theme") == "blue"
    _ = at_home("ann").split(last)
    expect at_home("old").client.get("/me").json_at("settings") == "\{}"
  })
}

test "a removal that a merge kept doesn't hide the other side's value once its own remover leaves" {
  with_server(() => {
    merges = ["ann", "bo"].map(name => {
      at_home(name).set("theme", name)
      merge = at_home(name).merge(at_work(name))
      at_work(name).remove("theme")
      merge
    })

    _ = at_home("ann").merge(at_home("bo"))
    _ = at_home("ann").split(merges[0])
    asked = at_home("ann").client.get("/me/decisions")
    expect at_home("ann").value_of("theme") == "ann" and asked.int_at("items.size") == 1
    expect asked.text_at("items.0.question.offered_from") == at_work("ann").identity
  })
}

// Leaves `spare` with a removal of `phone` that has nothing to do with anyone else.
fn remove_elsewhere() {
  at_home("x").set("phone", "x's")
  merge = at_home("spare").merge(at_home("x"))
  at_home("spare").remove("phone")
  _ = at_home("spare").split(merge)
}

test "a stranger's removal ends with the split, whatever has been linked since" {
  (spare_was_first, spare_is_caller) = (each(true, false), each(false, true))
  with_server(() => {
    if spare_was_first { remove_elsewhere() }
    (home, bo) = (at_home("home"), at_home("bo"))
    home.set("phone", "555")
    mistake = home.merge(bo)
    bo.remove("phone")
    if not spare_was_first { remove_elsewhere() }

    (caller, other) = if spare_is_caller { ("spare", "home") } else { ("home", "spare") }
    _ = at_home(caller).merge(at_home(other))
    expect home.client.get("/me").json_at("settings") == "\{}"

    expect staff_split(mistake).int_at("decisions.size") == 1
    asked = home.client.get("/me/decisions")
    expect home.value_of("phone") == "555" and asked.json_at("items.0.question.offered") == "null"
    expect asked.text_at("items.0.question.offered_from") == bo.identity
  })
}

test "the offer of a removal names the latest one that hid the value" {
  (earlier, latest) = each(("bo", "cy"), ("cy", "bo"))
  with_server(() => {
    ann = at_home("ann")
    ann.set("phone", "555")
    mistake = ann.merge(at_home("bo"))
    _ = at_home("bo").merge(at_home("cy"))
    for name in [earlier, latest] { at_home(name).remove("phone") }

    expect staff_split(mistake).status() == 200 and ann.value_of("phone") == "555"
    asked = ann.client.get("/me/decisions")
    expect asked.int_at("items.size") == 1 and asked.json_at("items.0.question.offered") == "null"
    expect asked.text_at("items.0.question.offered_from") == at_home(latest).identity
  })
}
