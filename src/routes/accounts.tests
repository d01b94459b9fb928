import server/scenarios
import ../scenes { at_home, at_work, front_end, staff, with_server }

with scenarios

test "a customer sees their own account, and staff can find it by its id or a login" {
  with_server(() => {
    ann = at_work("ann")
    own = ann.client.get("/me")
    expect own.text_at("id") == ann.account and own.text_at("identities.0.employer") == "acme"
    expect at_home("ann").client.get("/me").json_at("identities.0.employer") == "null"

    for path in ["/accounts/{ann.account}", "/accounts?issuer=sso&subject=ann"] {
      expect staff().get(path).body == own.body
      expect ann.client.get(path).status() == 403 and front_end().get(path).status() == 403
    }

    expect staff().get("/accounts/{ann.identity}").status() == 404
    expect staff().get("/accounts?issuer=sso&subject=bo").status() == 404
    expect staff().get("/me").status() == 403
  })
}
