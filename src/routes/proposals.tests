import server/scenarios
import ../scenes { Person, at_home, at_work, reclaim, sign_in, with_server }

with scenarios

fn with_anns_address(subject: Str) -> Person { sign_in("social", subject, none, ["Ann@Mail.test"]) }

fn Person.proposal_count(self) -> Int { @client.get("/me/proposals").int_at("items.size") }

test "a shared address is proposed to both accounts, and to nobody else" {
  with_server(() => {
    (ann, twin) = (at_home("ann"), with_anns_address("secret-subject"))
    proposed = ann.client.get("/me/proposals")
    expect proposed.text_at("items.0.identity") == twin.identity
    expect proposed.text_at("items.0.address") == "ann@mail.test"
    expect not proposed.contains("secret-subject")
    expect twin.proposal_count() == 1 and at_home("bo").proposal_count() == 0

    _ = sign_in("social", "secret-subject", none, ["new@mail.test"])
    expect ann.proposal_count() == 0
  })
}

test "a link isn't proposed once it's been made, dismissed or undone" {
  with_server(() => {
    (ann, twin, stranger) = (at_home("ann"), with_anns_address("ann"), with_anns_address("cy"))
    merge = ann.merge(twin)
    expect ann.proposal_count() == 1

    path = "/me/proposals/{stranger.identity}"
    expect ann.client.delete(path).status() == 204 and ann.client.delete(path).status() == 404
    _ = ann.split(merge)
    expect ann.proposal_count() == 0 and twin.proposal_count() == 0
    expect stranger.proposal_count() == 2
  })
}

test "proposals come in pages" {
  with_server(() => {
    ann = at_home("ann")
    others = List.filled_by(4, i => with_anns_address("{i}").identity)
    _ = ann.client.delete("/me/proposals/{others[0]}")
    first = ann.client.get("/me/proposals?limit=2")
    expect first.text_at("items.1.identity") == others[2]

    rest = ann.client.get("/me/proposals?limit=2&from={first.text_at("next")}")
    expect rest.text_at("items.0.identity") == others[3] and rest.json_at("next") == "null"
  })
}

test "identities that a reclaim separates are proposed to each other, until one changes hands" {
  with_server(() => {
    _ = at_work("ann").merge(at_home("ann"))
    _ = at_work("ann").merge(at_work("second-job"))
    _ = reclaim(at_work("ann"))
    proposed = at_home("ann").client.get("/me/proposals")
    expect proposed.text_at("items.0.reason") == "separated_by_reclaim"
    expect at_work("second-job").proposal_count() == 1 and at_work("ann").proposal_count() == 0

    _ = reclaim(at_work("second-job"))
    expect at_work("second-job").proposal_count() == 0 and at_home("ann").proposal_count() == 0
  })
}

test "a next holder is proposed an identity with their address, as anyone would be" {
  with_server(() => {
    social = sign_in("social", "secret-subject", none, ["ann@acme.test", "secret@mail.test"])
    _ = social.split(social.merge(at_work("ann")))
    expect at_work("ann").proposal_count() == 0

    _ = reclaim(at_work("ann"))
    proposed = at_work("ann").client.get("/me/proposals")
    expect proposed.text_at("items.0.identity") == social.identity
    expect not proposed.contains("secret")
  })
}

test "two accounts that a reclaim separates are both proposed, whatever had kept them apart" {
  was_dismissed = each(false, true)
  with_server(() => {
    addresses: List<Text> = if was_dismissed { ["ann@mail.test"] } else { ["ann@social.test"] }
    (home, social) = (at_home("ann"), sign_in("social", "ann", none, addresses))
    dismissal = "/me/proposals/{social.identity}"
    _ = home.merge(at_home("old"))
    if was_dismissed {
      expect home.client.delete(dismissal).status() == 204
    } else {
      _ = home.split(at_home("ann").merge(social))
    }

    for other in [at_home("ann"), sign_in("social", "ann", none, addresses)] {
      _ = at_work("ann").merge(other)
    }

    _ = reclaim(at_work("ann"))
    for (person, other) in [(home, social), (social, home)] {
      proposed = person.client.get("/me/proposals")
      expect proposed.int_at("items.size") == 1
        and proposed.text_at("items.0.identity") == other.identity
      expect proposed.text_at("items.0.reason") == "separated_by_reclaim"
    }

    socials = social.client.get("/me/proposals").body
    expect home.client.delete(dismissal).status() == 204
    expect home.proposal_count() == 0 and social.client.get("/me/proposals").body == socials
  })
}

test "accounts that were joined through two work identities aren't proposed once both have gone" {
  with_server(() => {
    (home, old_home, second) = (at_home("home"), at_home("old"), at_work("work2"))
    _ = home.merge(at_work("work1"))
    _ = at_work("work1").merge(second)
    _ = at_work("work2").merge(old_home)

    expect reclaim(at_work("work1")).status() == 200 and home.proposal_count() == 1
    expect home.client.get("/me/proposals").text_at("items.0.identity") == second.identity
    expect reclaim(second).status() == 200
    expect home.proposal_count() == 0 and old_home.proposal_count() == 0
  })
}
