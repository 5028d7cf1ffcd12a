// These tests run the real server beside an empty database, on a simulated network and clock.
import server/db { Schema }
import server/scenarios { anonymous }
import server/test_db
import ./scenes { add_account, admin }

with scenarios
with Keys, KeyChecks = scenes.fake_keys()

fn with_server(scene: fn()) { test_db.run(main, database.Migrations.steps, scene) }

// ## Accounts

test "only the admin hands out tokens" {
  with_server(() => {
    ann = add_account("ann", each("developer", "counsel"))
    expect ann.put("/accounts/ann", `{"role":"counsel"}`).status() == 403
    expect anonymous().put("/accounts/ann", `{"role":"counsel"}`).status() == 401
    expect admin().put("/accounts/ann", `{"role":"admin"}`).status() == 400
  })
}

test "a token stops working when it's replaced, or its account is removed" {
  with_server(() => {
    (first, second) = (add_account("ann", "developer"), add_account("ann", "counsel"))
    expect first.delete("/accounts/ann").status() == 401
    expect second.delete("/accounts/ann").status() == 403
    expect admin().delete("/accounts/ann").status() == 204
    expect second.delete("/accounts/ann").status() == 401
    expect admin().delete("/accounts/ann").status() == 404
  })
}
