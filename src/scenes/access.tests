// Accounts, and who may do what.
import keys
import sql
import tasks
import server/access_test { Customer }
import server/scenarios { anonymous, wait }
import server/test_db
import ../model
import ../model_writes { Entry }
import ../pages
import ../scenes {
  Team, add_account, admin, app_approval, app_releases, approved_example, borrowed, duty_body, ours,
  read_pages, release_body, with_server,
}

with scenarios
with Keys, keys.KeyChecks = scenes.fake_keys()

const counsel_rows: Sql = """
  select duty::text from duty
  union all select license::text from license
  union all select license_duty::text from license_duty
  union all select outgoing::text from outgoing
  union all select accepted_duty::text from accepted_duty
  union all select approval::text from approval
  union all select approved_uses::text from approved_uses
  order by 1
  """

const developer_rows: Sql = """
  select component::text from component
  union all select part::text from part
  union all select release::text from release
  order by 1
  """

fn set_up_roles(name: Str) -> Customer {
  team = Team {
    counsel: add_account("{name}-cy", "counsel"),
    dev: add_account("{name}-dev", "developer"),
  }

  both: List<Text> = [name, "{name}-2"]
  for duty in both + ["{name}-unused"] { team.set_duty(duty, ["compiled_in"], needs_notice: true) }
  for license in both {
    team.set_license(license, both, "{name} text")
    team.set_outgoing(license, both)
  }

  library = Entry { ..borrowed("{name}-lib", ["MIT"]), notice: "© Ann" }
  expect team.send_import([ours(name, [library.name]), library]).status() == 204
  for component in ["{name}-lib", "{name}-unused"] { team.borrow(component, both, "© {name}") }
  for link in model.links { team.link(name, link, "{name}-lib") }
  expect team.counsel.put("/products/{name}/under/{name}/approval", "").status() == 200
  released = "/products/{name}/releases"
  for label in both {
    expect team.dev.put("{released}/{label}", release_body(name)).status() == 200
  }

  expect read_pages(team.dev, "{released}?", "label") == both
  after = pages.Cursor { component: name }.text()
  for list in [
    "under/{name}/findings",
    "under/{name}/objections",
    "under/{name}/approval/changes",
    "releases/{name}/components",
  ] {
    expect team.dev.get("/products/{name}/{list}?after={after}").status() == 200
  }

  expect team.dev.get("{released}/{name}/changes?to={name}-2&after={after}").status() == 200

  Customer {
    people: [team.counsel, team.dev],
    staff: [admin()],
    staff_only: ["/accounts/*"],
    never_changes: [
      ([team.dev, admin()], counsel_rows),
      ([team.counsel, admin()], developer_rows),
      ([team.counsel, team.dev], "select account::text from account order by 1"),
    ],
  }
}

// ## Accounts

test "only the admin hands out tokens" {
  with_server(() => {
    ann = add_account("ann", each("developer", "counsel"))
    expect ann.put("/accounts/ann", `{"role":"counsel"}`).status() == 403
    expect anonymous().put("/accounts/ann", `{"role":"counsel"}`).status() == 401
    expect admin().put("/accounts/ann", `{"role":"admin"}`).status() == 400
  })
}

test "a token stops working when it's replaced, or its account is removed" {
  with_server(() => {
    (first, second) = (add_account("ann", "developer"), add_account("ann", "counsel"))
    expect first.delete("/accounts/ann").status() == 401
    expect second.delete("/accounts/ann").status() == 403
    expect admin().delete("/accounts/ann").status() == 204
    expect second.delete("/accounts/ann").status() == 401
    expect admin().delete("/accounts/ann").status() == 404
  })
}

// Our own check of the role refuses a quick request. The library drops a slower one before that.
test "counsel who is dismissed while a request is arriving changes nothing" {
  with_server(() => {
    (over, refusal) = each((1s, 403), (10s, 503))
    counsel = add_account("cy", "counsel")
    statuses = tasks.map_index(2, i => {
      if i == 0 {
        return counsel.with_slow_body(over)
          .put("/duties/share", duty_body(["compiled_in"]))
          .status()
      }

      wait(over / 5)
      admin().delete("/accounts/cy").status()
    })

    expect statuses == [refusal, 204] and admin().get("/duties/share").status() == 404
  })
}

// ## Roles

test "each write is for one role, and each read for anyone who's signed in" {
  with_server(() => {
    team = approved_example()
    for_counsel: List<Text> = ["/duties/share", "/licenses/MIT", "/policy/GPL-3.0", app_approval]
    for_developers: List<Text> = ["/components/shell", "/components/app/parts/shell/compiled_in"]
    for method in ["PUT", "DELETE"] {
      for (paths, other) in [(for_counsel, team.dev), (for_developers, team.counsel)] {
        for path in paths {
          statuses = [other, admin(), anonymous()].map(who => who.call(method, path, "").status())
          expect statuses == [403, 403, 401]
        }
      }
    }

    as_counsel = Team { ..team, dev: team.counsel }
    expect as_counsel.send_import([ours("app", [])]).status() == 403
    expect [team.counsel, admin(), anonymous(), team.dev].map(
      who => who.put("{app_releases}/1.0", release_body("GPL-3.0")).status()
    ) == [403, 403, 401, 200]
    for path in [
      "/duties",
      "/duties/share",
      "/licenses",
      "/licenses/MIT",
      "/policy",
      "/components",
      "/components/shell",
      "/parts",
      "/products/app",
      "/products/app/under/GPL-3.0/objections",
      "/products/app/under/GPL-3.0/findings",
      "/products/app/under/GPL-3.0/notices",
      "/products/app/under/GPL-3.0/notices.txt",
      app_approval,
      "/products/app/under/GPL-3.0/approval/changes",
      app_releases,
      "/products/app/releases/1.0",
      "/products/app/releases/1.0/notices",
      "/products/app/releases/1.0/notices.txt",
      "/products/app/releases/1.0/components",
      "/products/app/releases/1.0/changes",
    ] {
      statuses = [team.dev, team.counsel, admin(), anonymous()].map(who => who.get(path).status())
      expect statuses == [200, 200, 200, 401]
    }
  })
}

// This finds the routes for itself, so it covers those that are added later.
test "no route lets one role change another's tables" {
  set_time_limit(5m)
  access_test.run(with_server, set_up_roles, [:shared("/*")], read_rows: test_db.rows)
}
