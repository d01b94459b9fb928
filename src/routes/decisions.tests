import server/scenarios { Reply }
import ../scenes { Person, at_home, at_work, with_server }

with scenarios

fn Person.answer(self, id: Str, answer: Str) -> Reply {
  @client.post("/me/decisions/{id}", json.object().put("answer", answer).finish())
}

test "a later change stays with its identity, and the other side is asked about it" {
  with_server(() => {
    (home, work) = (at_home("ann"), at_work("ann"))
    for name in ["a", "b", "c"] { home.set(name, "old") }
    merge = home.merge(work)
    work.set("a", "new")
    work.set("b", "new")
    expect work.client.delete("/me/settings/c").status() == 204

    asked = home.split(merge)
    expect work.value_of("a") == "new" and work.decision_count() == 0
    expect home.value_of("a") == "old" and home.value_of("c") == "old"
    expect asked.int_at("decisions.size") == 3
    expect asked.text_at("decisions.0.question.why") == "changed_while_merged"
    expect asked.text_at("decisions.0.question.offered") == "new"

    first = home.client.get("/me/decisions?limit=2")
    last = home.client.get("/me/decisions?from={first.text_at("next")}")
    expect last.json_at("items.0") == asked.json_at("decisions.2")

    for i, answer in ["accept", "decline", "accept"] {
      id = asked.text_at("decisions.{i}.id")
      expect work.answer(id, answer).status() == 404
      expect home.answer(id, answer).status() == 204
      expect home.answer(id, answer).status() == 404
    }

    me = home.client.get("/me")
    expect home.value_of("a") == "new" and home.value_of("b") == "old" and not me.contains(`"c"`)
    expect me.text_at("settings.a.copied_from") == work.identity
    expect home.client.get("/me/history").text_at("items.0.what.answer") == "accept"
    expect home.decision_count() == 0
  })
}

test "nobody is asked about what a split only puts back" {
  with_server(() => {
    (home, work) = (at_home("ann"), at_work("ann"))
    home.set("theme", "dark")
    work.set("theme", "light")
    work.set("desk", "12")
    _ = home.split(home.merge(work))
    expect home.decision_count() == 0 and work.decision_count() == 0
  })
}

test "a clash is reopened if the value that settled it leaves" {
  with_server(() => {
    for name in ["a", "b", "c"] { at_home(name).set("theme", name) }
    first = at_home("a").merge(at_home("b"))
    _ = at_home("b").merge(at_home("c"))
    expect at_home("c").value_of("theme") == "a"

    asked = at_home("b").split(first)
    expect asked.text_at("decisions.0.question.why") == "clash_reopened"
    expect at_home("b").value_of("theme") == "c" and at_home("a").decision_count() == 0
  })
}
