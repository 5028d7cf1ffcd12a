// These tests run the real server beside an empty database, on a simulated network and clock.
import server/db { Schema }
import server/scenarios { anonymous }
import server/test_db
import ./scenes { add_account, admin }

with scenarios
with Keys, KeyChecks = scenes.fake_keys()

fn with_server(scene: fn()) { test_db.run(main, database.Migrations.steps, scene) }

// ## Accounts

test "only the admin hands out tokens" {
  with_server(() => {
    ann = add_account("ann", each("developer", "counsel"))
    expect ann.put("/accounts/ann", `{"role":"counsel"}`).status() == 403
    expect anonymous().put("/accounts/ann", `{"role":"counsel"}`).status() == 401
    expect admin().put("/accounts/ann", `{"role":"admin"}`).status() == 400
  })
}

test "a token stops working when it's replaced, or its account is removed" {
  with_server(() => {
    (first, second) = (add_account("ann", "developer"), add_account("ann", "counsel"))
    expect first.delete("/accounts/ann").status() == 401
    expect second.delete("/accounts/ann").status() == 403
    expect admin().delete("/accounts/ann").status() == 204
    expect second.delete("/accounts/ann").status() == 401
    expect admin().delete("/accounts/ann").status() == 404
  })
}

// ## Counsel's rules

const share_duty: Str = """
  \{"crosses":\{"compiled_in":true,"run_separately":false,"build_only":false},"needs_notice":false}
  """

test "counsel enters, changes and removes a duty" {
  with_server(() => {
    counsel = add_account("cy", "counsel")
    expect counsel.put("/duties/share", share_duty).status() == 200
    expect counsel.get("/duties").json_at("items.0.crosses.run_separately") == "false"

    expect counsel.put("/duties/share", share_duty.replace("false", "true")).status() == 200
    expect not counsel.get("/duties/share").body.contains("false")

    expect counsel.delete("/duties/share").status() == 204
    expect counsel.get("/duties/share").status() == 404
  })
}

test "a duty needs counsel's answer for every kind of link" {
  with_server(() => {
    undecided = share_duty.replace(`,"build_only":false`, "")
    expect add_account("cy", "counsel").put("/duties/share", undecided).status() == 400
    expect add_account("dev", "developer").put("/duties/share", share_duty).status() == 403
    expect admin().put("/duties/share", share_duty).status() == 403
  })
}
