// Approving a product, and whether an approval still stands.
import json
import keys
import random
import tasks
import server/scenarios { anonymous, kill, start }
import ../awkward_names
import ../comparisons { enter_world }
import ../model { World }
import ../model_writes
import ../scenes {
  Team, add_account, app_approval, app_under_gpl, approved_example, example, expect_conflict,
  in_path, new_team, startup, with_server,
}

with scenarios
with Keys, keys.KeyChecks = scenes.fake_keys()

// Adds zlib to README.md's example, and returns the versions from before and after that.
fn add_zlib(team: Team) -> (Text, Text) {
  before = team.counsel.get("{app_under_gpl}/findings").text_at("version")
  team.borrow("zlib", ["MIT"])
  team.link("app", "compiled_in", "zlib")
  (before, team.counsel.get("{app_under_gpl}/findings").text_at("version"))
}

// ## Standing

test "an unknown license or a refused duty blocks approval" {
  with_server(() => {
    (team, path) = (startup(), "/products/app/under/Proprietary/approval")
    team.borrow("lib", [each("GPL-3.0", "Mystery")])
    team.link("app", "compiled_in", "lib")
    expect team.counsel.put(path, "").text_at("code") == "not_acceptable"
    expect team.counsel.get(path).status() == 404
  })
}

test "an approval outlasts a restart, and only counsel can take it away" {
  with_server(() => {
    team = approved_example()
    kill()
    start([])
    expect team.dev.get(app_approval).text_at("approved_by") == "cy"
      and team.standing() == "current"
    expect team.dev.delete(app_approval).status() == 403
    expect team.dev.delete("/components/app").status() == 409
    expect team.counsel.delete("/policy/GPL-3.0").status() == 409
    expect team.counsel.delete(app_approval).status() == 204
      and team.dev.get(app_approval).status() == 404
  })
}

test "an approval isn't current once what it approved has changed" {
  with_server(() => {
    team = approved_example()
    team.set_license("ISC", ["credit"], "Permission is hereby granted...")
    team.borrow("tool", [])
    expect team.standing() == "current"

    changes = ["its notice", "its license", "the license's text", "a duty", "a new part"]
    for change in changes {
      match change {
        "its notice" => team.borrow("shell", ["MIT", "GPL-3.0"], "© Di")
        "its license" => team.borrow("shell", ["ISC"], "© Di")
        "the license's text" => team.set_license("ISC", ["credit"], "ISC text")
        "a duty" => team.set_license("ISC", ["credit", "share"], "ISC text")
        else => team.link("app", "build_only", "tool")
      }

      expect team.standing() == "changed"
      expect team.counsel.put(app_approval, "").status() == 200 and team.standing() == "current"
    }

    team.link("app", "run_separately", "tool")
    expect team.standing() == "blocked"
  })
}

test "an approval isn't current once a part is shipped, no longer shipped, or removed" {
  with_server(() => {
    team = approved_example()
    team.set_license("CC0", [], "No rights reserved.")  // So that no duty or notice differs.
    team.borrow("font", ["CC0"])
    for (method, link) in [
      ("PUT", "build_only"),
      ("PUT", "compiled_in"),
      ("DELETE", "compiled_in"),
      ("DELETE", "build_only"),
    ] {
      expect team.dev.call(method, "/components/shell/parts/font/{link}", "").status() == 204
      expect team.standing() == "changed"
      expect team.counsel.put(app_approval, "").status() == 200 and team.standing() == "current"
    }
  })
}

test "an approval that races with a new unknown part is never left current" {
  with_server(() => {
    team = startup()
    team.borrow("blob", [])
    statuses = simulate(only: [], () => tasks.map_index(2, i => {
      if i == 0 { return team.counsel.put(app_approval, "").status() }
      team.dev.put("/components/app/parts/blob/compiled_in", "").status()
    }))

    expect statuses[1] == 204
    if statuses[0] == 200 {
      expect team.standing() == "blocked"
    } else {
      expect statuses[0] == 409 and team.dev.get(app_approval).status() == 404
    }
  })
}

test "an approval is blocked while its product is marked as borrowed" {
  with_server(() => {
    team = example()
    given = team.counsel.put(app_approval, "")
    team.borrow("app", ["MIT"])
    blocked = team.dev.get(app_approval)
    expect blocked.status() == 200 and blocked.body == given.body.replace("current", "blocked")

    expect team.dev.get("/products/app/under/Proprietary/approval").status() == 404
    expect team.dev.get("/products/shell/under/GPL-3.0/approval").status() == 404
    expect team.dev.get("/products/app").status() == 404
    for report in ["objections", "findings", "notices"] {
      expect team.dev.get("{app_under_gpl}/{report}").status() == 404
    }

    expect team.counsel.put(app_approval, "").status() == 404

    team.own("app")
    expect team.standing() == "current"
  })
}

test "each approval's standing agrees with the model after each write" {
  set_time_limit(5m)
  with_server(() => {
    team = new_team()
    var rng = random.new(each(1, 2, 3, 4))
    var world = model.random_world(edit rng), seen = List<Text?>()
    enter_world(team, world)
    for _ in 0..200 {
      _ = comparisons.write_both(team, edit world, model_writes.random_write(edit rng, world))
      comparisons.expect_standings(team.dev, world)
      for given in world.approvals { seen.push(world.standing(given.product, given.outgoing)) }

      // Counsel approves often, so that one write is usually all that has changed since.
      for product in world.products() {
        for outgoing in world.summary(product).acceptable {
          if world.standing(product, outgoing) != "current" and rng.below(4) > 0 {
            expect comparisons.write_both(team, edit world, :approve(product, outgoing)) == 200
          }
        }
      }
    }

    for name in ["current", "changed", "blocked"] { expect seen.count(each => each == name) >= 10 }
  })
}

// ## Versions

test "counsel approves the version that they read, and no other" {
  with_server(() => {
    team = example()
    first = team.counsel.get("{app_under_gpl}/findings?limit=1")
    second = team.counsel.get("{app_under_gpl}/findings?limit=1&after={first.text_at("next")}")
    seen = first.text_at("version")
    expect second.text_at("version") == seen and seen.percent_encode() == seen

    team.borrow("zlib", ["MIT"])
    team.link("app", "compiled_in", "zlib")
    stale = team.counsel.put("{app_approval}?version={seen}", "")
    expect stale.status() == 409 and stale.text_at("code") == "changed_since_read"
    expect team.counsel.get(app_approval).status() == 404

    now = team.counsel.get("{app_under_gpl}/findings").text_at("version")
    fresh = team.counsel.put("{app_approval}?version={now}", "")
    expect fresh.status() == 200 and fresh.text_at("standing") == "current"

    expect not team.counsel.get("/products/app/under/Proprietary/findings").body.contains("version")
    refused = team.counsel.put("/products/app/under/Proprietary/approval?version={seen}", "")
    expect refused.status() == 409 and refused.text_at("code") == "not_acceptable"
  })
}

test "a version that's empty or made up approves nothing, and leaves the earlier approval" {
  with_server(() => {
    team = approved_example()
    team.borrow("shell", ["MIT"], "© Di")
    earlier = team.dev.get(app_approval).body
    now = team.dev.get("{app_under_gpl}/findings").text_at("version")
    other = add_account("di", "counsel")
    for query in ["", "=", "=null", "=%20", "={now[1..]}", "={now}00", "={now.upper_ascii()}"] {
      expect other.put("{app_approval}?version{query}", "").text_at("code") == "changed_since_read"
    }

    expect team.dev.get(app_approval).body == earlier and team.standing() == "changed"
  })
}

test "a version that's misspelled or in the body approves nothing" {
  with_server(() => {
    (team, path) = (approved_example(), app_approval)
    (seen, now) = add_zlib(team)
    misplaced: List<(Text, Text)> = [
      ("?Version={seen}", ""),
      ("?verison={seen}", ""),
      ("?version={now}&x=1", ""),
      ("", json.object().put("version", seen).finish()),
      ("", json.object().put("version", now).finish()),
      ("", "version={seen}"),
    ]
    for (query, body) in misplaced {
      expect [team.counsel, team.dev, anonymous()].map(who => who.put(path + query, body).status())
        == [400, 403, 401]
      expect team.standing() == "changed"

      // These would otherwise get 404 and 409.
      for other in ["nothing/under/GPL-3.0", "app/under/Proprietary"] {
        expect team.counsel.put("/products/{other}/approval{query}", body).status() == 400
      }
    }

    (query, body) = each<(Text, Text)>(("?version={now}", `{}`), ("", ""))
    expect team.counsel.put(path + query, body).text_at("standing") == "current"
    expect team.standing() == "current"
  })
}

test "an approval's query may only name the version, and its body has to say nothing" {
  with_server(() => {
    (team, path) = (approved_example(), app_approval)
    (seen, now) = add_zlib(team)
    earlier = team.dev.get(path).body

    var queries: List<Text> = [seen, "version={seen}&version={now}"]
    var bodies: List<Text> = [seen, json.quote(seen), " ", "null", "[]", `[{}]`, `{`, `{}{}`]
    var rng = random.new(1)
    near_misses: List<Text> = ["", "VERSION", "version ", "version[]", "versions", "?version"]
    for name in near_misses + awkward_names.draw(edit rng, 10) {
      pair = "{name.percent_encode()}={seen}"
      queries += [pair, "version={now}&{pair}", "{pair}&version={now}"]
      bodies += [pair, json.object().put(name, seen).finish(), "\{{json.quote(name)}:null}"]
    }

    for query in queries + ["?version={seen}", "%FF={seen}", "x;version={seen}"] {
      expect team.counsel.put("{path}?{query}", "").status() == 400
    }

    for body in bodies {
      expect team.counsel.put(path, body).status() == 400
      expect team.counsel.put(path, body, :form).status() == 400
      expect team.counsel.put("{path}?version={now}", body, :text).status() == 400
    }

    // Each spelling that's let through is also read as the version.
    for query in ["version={seen}", "%76ersion={seen}", "&version={seen}&"] {
      for body in ["", `{}`, " \{ }\n"] {
        expect_conflict(team.counsel.put("{path}?{query}", body), "changed_since_read")
        expect_conflict(team.counsel.put("{path}?{query}", body, :form), "changed_since_read")
      }
    }

    expect team.dev.get("{path}?x=1").body == earlier
  })
}

test "an approval of a version never covers a part that races with it" {
  with_server(() => {
    team = example()
    team.borrow("zlib", ["MIT"])
    seen = team.counsel.get("{app_under_gpl}/findings").text_at("version")
    replies = simulate(only: [], () => tasks.map_index(2, i => {
      if i == 0 { return team.counsel.put("{app_approval}?version={seen}", "") }

      team.dev.put("/components/app/parts/zlib/compiled_in", "")
    }))

    expect replies[1].status() == 204
    saved = team.dev.get(app_approval)
    if replies[0].status() == 200 {
      expect saved.text_at("standing") == "changed"
    } else {
      expect replies[0].text_at("code") == "changed_since_read" and saved.status() == 404
    }
  })
}

test "two versions are equal just when the model's approvals would cover the same" {
  set_time_limit(5m)
  with_server(() => {
    team = new_team()
    var rng = random.new(each(1, 2, 3)), read_so_far = List<(Text, model.Approval)>()
    var world = World {}
    for step in 0..150 {
      // Random writes can leave no product acceptable for long, so this starts afresh now and then.
      if step % 25 == 0 {
        approvals = world.approvals
        world = model.random_world(edit rng)
        world.approvals = approvals
        enter_world(team, world)
      }

      _ = comparisons.write_both(team, edit world, model_writes.random_write(edit rng, world))
      for product in world.products() {
        for outgoing in world.summary(product).acceptable {
          version = team.dev.get("/products/{in_path(product)}/under/{outgoing}/findings")
            .text_at("version")
          now = world.new_approval(product, outgoing)
          read_so_far.push_unique((version, now))
          for (earlier, then) in read_so_far {
            expect (version == earlier) == (now.uses == then.uses and now.notices == then.notices)
          }
        }
      }
    }

    expect Set.of(read_so_far.map(each => each.0)).size >= 8
  })
}
