import server/scenarios
import ../settings
import ../scenes { at_home, at_work, conflict, with_server }

with scenarios

test "a setting shows where it came from, and its changes are in the history" {
  with_server(() => {
    ann = at_home("ann")
    ann.set("theme", "dark")
    ann.set("theme", "light")
    expect ann.value_of("theme") == "light"
    expect ann.client.get("/me").text_at("settings.theme.identity") == ann.identity
    expect at_home("bo").client.get("/me").json_at("settings") == "\{}"

    for _ in 0..2 { ann.remove("theme") }
    expect ann.client.get("/me").json_at("settings") == "\{}"
    history = ann.client.get("/me/history")
    expect history.int_at("items.size") == 3
    expect history.json_at("items.0.what")
      == `{"type":"setting_changed","name":"theme","was":"light","now":null}`
  })
}

test "an identity at its limit can change or remove a setting, but can't add one" {
  with_server(() => {
    ann = at_home("ann")
    for i in 0..settings.max_per_identity { ann.set("s{i}", "a") }
    refused = ann.client.put("/me/settings/extra", `{"value":"a"}`)
    expect refused.text_at("error") == "too_many_settings"

    ann.set("s0", "b")
    ann.remove("s1")
    ann.set("extra", "a")
  })
}

test "a name has at most 100 bytes, and a value 1,000" {
  with_server(() => {
    (ann, name, value) = (at_home("ann"), "n".repeat(100), "é".repeat(500))
    ann.set(name, value)
    expect ann.client.put("/me/settings/{name}n", `{"value":"a"}`).status() == 404
    expect ann.client.put("/me/settings/{name}", "\{\"value\":\"{value}a\"}").status() == 400
    expect ann.value_of(name) == value
  })
}

test "values that another identity has removed count toward their own identity's limit" {
  with_server(() => {
    (home, work) = (at_home("ann"), at_work("ann"))
    for i in 0..100 { home.set("s{i}", "a") }
    _ = home.merge(work)
    for i in 0..100 { work.remove("s{i}") }
    expect home.client.get("/me").json_at("settings") == "\{}"

    expect conflict(home.client.put("/me/settings/new", `{"value":"a"}`)) == "too_many_settings"
    work.set("new", "a")
    home.remove("s0")
    home.set("newer", "a")
  })
}

test "a name can't be one or two dots, or have a capital" {
  with_server(() => {
    ann = at_home("ann")
    for (name, status) in [(".", 400), ("..", 400), ("...", 204), ("Theme", 404)] {
      expect ann.client.put("/me/settings/{name}", `{"value":"a"}`).status() == status
    }
  })
}
