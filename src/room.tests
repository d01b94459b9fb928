import server/scenarios
import ./scenes {
  at_home, give_role, name_owner, revoke, staff, staff_answer, staff_split, try_grant, try_move,
  with_server,
}

with scenarios

test "in a full store, staff can take access away, but can't add data" {
  with_server(() => {
    (ann, bo) = (at_home("ann"), at_home("bo"))
    mistake = ann.merge(bo)
    give_role(ann, "chess", "admin")
    id = staff_split(mistake).text_at("decisions.0.id")
    merge = at_home("ann").merge(at_home("bo"))
    expect name_owner("payroll").status() == 200
    runtime.simulate_memory_shortage(true)

    refused = [
      try_grant(bo, "chess", "viewer"),
      try_move(ann, "chess", bo),
      staff_answer(id, "decline"),
      staff_split(merge),
      name_owner("wiki"),
    ]

    for reply in refused { expect reply.status() == 507 }
    revoke(ann, "chess")
    expect staff().delete("/groups/payroll/owner").status() == 204
  })
}
