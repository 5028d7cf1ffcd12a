// Making a release, and reading it back.
import json
import keys
import random
import sql
import tasks
import server/scenarios { TestClient, kill, start, wait }
import ../comparisons { enter_world }
import ../model { World }
import ../model_writes
import ../scenes {
  Team, add_account, admin, app_approval, app_releases, app_under_gpl, approved_example,
  expect_conflict, expect_not_found, new_team, read_pages, readline_use, release_body,
  released_example, restore_foreign_keys, shell_use, upgrade, with_prepared_server, with_server,
}

with scenarios
with Keys, keys.KeyChecks = scenes.fake_keys()

fn read_first_release(client: TestClient) -> List<Text> {
  paths: List<Text> = ["", "/1.0", "/1.0/notices", "/1.0/notices.txt", "/1.0/components"]
  paths.map(path => {
    reply = client.get("{app_releases}{path}")
    expect reply.status() == 200
    reply.body
  })
}

// ## One at a time

test "a release says who made and approved it, and the same request gets the same reply" {
  with_server(() => {
    team = approved_example()
    wait(1m)
    made = team.release("1.0")
    approved_at = team.dev.get(app_approval).text_at("approved_at")
    expect made.status() == 200 and made.text_at("released_at") > approved_at
    expect made.body
      == json.object()
        .put("label", "1.0")
        .put("outgoing", "GPL-3.0")
        .put("version", team.dev.get("{app_under_gpl}/findings").text_at("version"))
        .put("released_by", "ann")
        .put("released_at", made.text_at("released_at"))
        .put("approved_by", "cy")
        .put("approved_at", approved_at)
        .finish()

    wait(1m)
    expect team.release("1.0").body == made.body
    expect team.counsel.get("{app_releases}/1.0").body == made.body
    expect team.counsel.get(app_releases).json_at("items") == "[{made.body}]"
    expect team.counsel.put("{app_releases}/1.0", release_body("GPL-3.0")).status() == 403
    expect_conflict(team.release("1.0", "Proprietary"), "release_exists")
    expect_conflict(team.release("2.0", "Proprietary"), "not_acceptable")
  })
}

test "a product that has changed is only released under a new label, once it's approved again" {
  with_server(() => {
    team = released_example()
    upgrade(team)
    expect_conflict(team.release("1.0"), "release_exists")
    expect_conflict(team.release("2.0"), "not_approved")
    expect_conflict(team.release("2.0", "Proprietary"), "not_approved")
    expect team.dev.get("{app_releases}/2.0").status() == 404

    team.approve("GPL-3.0")
    expect team.release("0.9").status() == 200
    expect read_pages(team.dev, "{app_releases}?", "label") == ["1.0", "0.9"]
  })
}

test "a label that's taken is judged after the product and the license, and before the approval" {
  with_server(() => {
    team = approved_example()
    made = team.release("1.0")
    expect team.counsel.delete(app_approval).status() == 204
    other = Team { ..team, dev: add_account("bo", "developer") }
    expect other.release("1.0").body == made.body

    team.set_outgoing("AGPL", ["credit", "share"])  // The product has the same version under this.
    expect_conflict(team.release("1.0", "AGPL"), "release_exists")
    team.borrow("readline", ["Mystery"])
    expect_conflict(team.release("1.0"), "release_exists")

    expect team.release("1.0", "Other").status() == 404
    team.borrow("app", [])
    expect team.release("1.0").status() == 404
    expect team.dev.get("/products/nothing/releases").status() == 404
  })
}

test "a label may be any name, and belongs to its product" {
  with_server(() => {
    team = approved_example()
    for label in ["v1/rc 1", "../a"] { expect team.release(label).status() == 200 }
    expect team.dev.get("{app_releases}/%20hex:2e2e2f61").text_at("label") == "../a"
    expect team.dev.get("{app_releases}/v1%2Frc%201/changes?to=..%2Fa").json_at("items") == "[]"

    team.own("empty")
    expect team.dev.get("/products/empty/releases").json_at("items") == "[]"
    expect team.counsel.put("/products/empty/under/Proprietary/approval", "").status() == 200
    path = "/products/empty/releases/v1%2Frc%201"
    expect team.dev.put(path, release_body("Proprietary")).text_at("label") == "v1/rc 1"
    expect team.dev.get("{path}/notices").json_at("notices") == "[]"
    expect team.dev.get("{path}/components").json_at("items") == "[]"
    expect team.dev.get("{path}/changes?to=..%2Fa").status() == 404
  })
}

test "the releases of any component can be listed, even a borrowed one" {
  with_server(() => {
    dev = released_example().dev
    expect_not_found(dev.get("/products/nope/releases"), "there's no product with that name")
    reply = dev.get("/products/shell/releases")
    expect reply.status() == 200 and reply.json_at("items") == "[]"
  })
}

test "a release has the product's notices, and the use of each borrowed component" {
  with_server(() => {
    team = released_example()
    expect team.counsel.get("{app_releases}/1.0/notices").body
      == `{"notices":[{"text":"GNU GENERAL PUBLIC LICENSE...","components":["readline"]},`
        + `{"text":"Permission is hereby granted...","components":["shell"]},`
        + `{"text":"(c) Bo","components":["shell"]}]}`
    expect team.counsel.get("{app_releases}/1.0/components").body
      == `{"items":[{"component":"readline","use":`
        + readline_use
        + `},{"component":"shell","use":`
        + shell_use
        + `}]}`
    for report in ["notices", "components"] {
      expect team.counsel.get("{app_releases}/2.0/{report}").status() == 404
      expect team.counsel.get("/products/shell/releases/1.0/{report}").status() == 404
    }
  })
}

test "a release reads the same once all that it was made from is edited or removed" {
  inserts = each<List<Sql>>([], [restore_foreign_keys])
  with_prepared_server(inserts, () => {
    team = released_example()
    at_first = read_first_release(team.dev)

    expect team.counsel.delete(app_approval).status() == 204
    expect team.counsel.delete("/policy/GPL-3.0").status() == 204
    team.set_license("MIT", ["credit"], "Reworded")
    expect team.counsel.delete("/licenses/GPL-3.0").status() == 204
    team.unlink("app", "compiled_in", "shell")
    team.unlink("shell", "compiled_in", "readline")
    for name in ["shell", "readline"] {
      expect team.dev.delete("/components/{name}").status() == 204
    }

    expect admin().delete("/accounts/cy").status() == 204
    expect team.dev.get("{app_releases}/1.0/changes").status() == 404

    team.borrow("app", [])
    expect team.dev.delete("/components/app").status() == 409
    kill()
    start([])
    expect read_first_release(team.dev) == at_first
  })
}

test "releases and changes agree with the model after each write" {
  set_time_limit(5m)
  with_server(() => {
    team = new_team()
    var rng = random.new(each(1, 2, 3, 4))
    var world = World {}, statuses = Set<Int>(), changed = 0
    for step in 0..120 {
      if step % 20 == 0 {
        world = World {
          ..model.random_world(edit rng),
          approvals: world.approvals,
          releases: world.releases,
        }

        enter_world(team, world)
      }

      _ = comparisons.write_both(team, edit world, model_writes.random_write(edit rng, world))
      comparisons.expect_approval_changes(team.dev, world)
      changed += world.approvals.count(
        each => world.standing(each.product, each.outgoing) == "changed"
      )

      for product in world.products() {
        for outgoing in world.summary(product).acceptable {
          if world.standing(product, outgoing) != "current" and rng.below(3) == 0 {
            expect comparisons.write_both(team, edit world, :approve(product, outgoing)) == 200
          }
        }
      }

      write = model_writes.random_release(edit rng, world)
      statuses.add(comparisons.write_both(team, edit world, write))
      release = rng.choice(world.releases) else continue
      others = world.releases_of(release.shipped.product)
      comparisons.expect_release(team.dev, world, release, others[rng.below(others.size)])
    }

    expect [200, 404, 409].all(status => statuses.has(status)) and changed >= 5
    expect Set.of(world.releases.map(each => json.encode(each.shipped.components))).size >= 3
  })
}

// ## Races

test "a release that races with a new part and its approval holds just what its approver covered" {
  set_time_limit(5m)
  with_server(() => {
    (team, di) = (approved_example(), add_account("di", "counsel"))
    team.borrow("zlib", ["MIT"])
    first_version = team.dev.get("{app_under_gpl}/findings").text_at("version")
    replies = simulate(only: [], () => tasks.map_index(2, i => {
      if i == 0 { return team.release("1.0") }
      team.link("app", "compiled_in", "zlib")
      di.put(app_approval, "")
    }))

    expect replies[1].status() == 200
    if replies[0].status() == 200 {
      is_first = replies[0].text_at("approved_by") == "cy"
      expect (replies[0].text_at("version") == first_version) == is_first
      expect read_pages(team.dev, "{app_releases}/1.0/components?", "component").join(" ")
        == if is_first { "readline shell" } else { "readline shell zlib" }
    } else {
      expect_conflict(replies[0], "not_approved")
      expect team.dev.get("{app_releases}/1.0").status() == 404
    }
  })
}

test "developers who release at once all succeed, and one label is one release" {
  set_time_limit(5m)
  with_server(() => {
    team = approved_example()
    other = Team { ..team, dev: add_account("bo", "developer") }
    replies = simulate(only: [], () => tasks.map_index(3, i => match i {
      0 => team.release("1.0")
      1 => other.release("1.0")
      else => other.release("2.0")
    }))

    expect replies.all(reply => reply.status() == 200) and replies[0].body == replies[1].body
    expect read_pages(team.dev, "{app_releases}?", "label").sorted() == ["1.0", "2.0"]
  })
}

test "of two different releases that race for one label, one is refused" {
  set_time_limit(5m)
  with_server(() => {
    team = approved_example()
    expect team.counsel.put("/policy/AGPL", `{"accepts":["credit","share"]}`).status() == 200
    team.approve("AGPL")
    outgoing = ["GPL-3.0", "AGPL"]
    replies = simulate(only: [], () => tasks.map_index(2, i => team.release("1.0", outgoing[i])))
      .sorted_by(reply => reply.status())

    expect replies[0].status() == 200 and team.dev.get("{app_releases}/1.0").body == replies[0].body
    expect_conflict(replies[1], "release_exists")
  })
}

test "a product that's released and removed at once is either kept with its release, or gone" {
  set_time_limit(5m)
  head_start = each(0, 3)
  with_server(() => {
    team = approved_example()
    replies = simulate(only: [], () => tasks.map_index(2, i => {
      if i == 0 { return team.release("1.0") }
      for _ in 0..head_start { expect team.dev.get("/components/app").status() == 200 }
      expect team.counsel.delete(app_approval).status() == 204
      team.dev.delete("/components/app")
    }))

    kept = team.dev.get("{app_releases}/1.0")
    if replies[0].status() == 200 {
      expect replies[1].status() == 409 and kept.body == replies[0].body
    } else {
      expect replies[1].status() == 204 and kept.status() == 404
      expect replies[0].status() == 404 or replies[0].text_at("code") == "not_approved"
    }
  })
}
