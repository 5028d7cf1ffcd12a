// What counsel enters: the duties, the licenses and the policy.
import json
import keys
import tasks
import server/scenarios { becomes_true }
import ../scenes {
  Team, add_account, admin, duty_body, expect_bad_field, new_team, released_example, with_server,
}

with scenarios
with Keys, keys.KeyChecks = scenes.fake_keys()

// ## Duties

test "counsel enters, changes and removes a duty" {
  with_server(() => {
    (counsel, share) = (add_account("cy", "counsel"), duty_body(["compiled_in"]))
    expect counsel.put("/duties/share", share).status() == 200
    expect counsel.get("/duties").json_at("items.0.crosses.run_separately") == "false"

    everywhere = duty_body(["compiled_in", "run_separately", "build_only"], needs_notice: true)
    expect counsel.put("/duties/share", everywhere).status() == 200
    expect not counsel.get("/duties/share").body.contains("false")

    expect counsel.delete("/duties/share").status() == 204
    expect counsel.get("/duties/share").status() == 404
  })
}

test "a duty needs counsel's answer for every kind of link" {
  with_server(() => {
    share = duty_body(["compiled_in"])
    undecided = share.replace(`,"build_only":false`, "")
    expect add_account("cy", "counsel").put("/duties/share", undecided).status() == 400
    expect add_account("dev", "developer").put("/duties/share", share).status() == 403
    expect admin().put("/duties/share", share).status() == 403
  })
}

test "a duty can't be removed from under a license" {
  with_server(() => {
    team = new_team()
    team.set_duty("share", ["compiled_in"])
    team.set_license("GPL", ["share"], "text")
    expect team.counsel.delete("/duties/share").status() == 409
    expect team.counsel.get("/licenses/GPL").text_at("duties.0") == "share"
    expect team.counsel.delete("/licenses/GPL").status() == 204
    expect team.counsel.delete("/duties/share").status() == 204
  })
}

// ## Licenses

test "a license's terms are replaced whole, and only by duties that exist" {
  with_server(() => {
    team = new_team()
    for duty in ["share", "patents"] { team.set_duty(duty, ["compiled_in"]) }
    expect team.counsel.put("/licenses/GPL", `{"duties":["share"],"notice":"v1"}`).status() == 200
    expect team.counsel.put("/licenses/GPL", `{"duties":["patents"],"notice":"v2"}`).status() == 200

    typo = team.counsel.put("/licenses/GPL", `{"duties":["share","patent"],"notice":"v3"}`)
    expect typo.status() == 422 and typo.text_at("field") == "duties[1]"
    expect team.counsel.get("/licenses").json_at("items")
      == `[{"name":"GPL","duties":["patents"],"notice":"v2"}]`
  })
}

test "terms that are incomplete or can't be kept unchanged are refused" {
  with_server(() => {
    counsel = add_account("cy", "counsel")
    for terms in [
      `{"notice":"text"}`,
      `{"duties":[]}`,
      `{"duties":[],"notice":" "}`,
      `{"duties":[],"notice":"a\u0000b"}`,
      `{"duties":[],"notice":"a\ud800b"}`,
      `{"duties":["share","share"],"notice":"text"}`,
    ] {
      expect counsel.put("/licenses/GPL", terms).status() == 400
    }
  })
}

test "a license may have 32 duties, and a notice of 100,000 bytes" {
  with_server(() => {
    team = released_example()
    (duties, notice) = (List.filled_by(33, i => "duty{i}"), "é".repeat(50_000))
    for duty in duties { team.set_duty(duty, ["compiled_in"]) }
    team.set_license("Long", duties[..32], notice)

    too_many = json.object().put("duties", duties).put("notice", "text")
    expect_bad_field(team.counsel.put("/licenses/Long", too_many.finish()), "duties")
    too_long = json.object().put("duties", duties[..32]).put("notice", "{notice}x")
    expect team.counsel.put("/licenses/Long", too_long.finish()).status() == 400
  })
}

// The old duties are deleted before the new are added. In between, a refused license looks fine.
test "a license's terms are replaced whole or not at all, whatever fails" {
  set_time_limit(5m)
  with_server(() => {
    // Adding a developer first would leave the simulation four fewer faults to try.
    counsel = add_account("cy", "counsel")
    team = Team { counsel, dev: counsel }
    for duty in ["share", "patents"] { team.set_duty(duty, ["compiled_in"]) }
    team.set_license("GPL", ["patents"], "v1")
    reply = simulate(() => counsel.put("/licenses/GPL", `{"duties":["share"],"notice":"v2"}`))
    expect becomes_true(2m, () => counsel.get("/licenses/GPL").end is :status(200))

    saved = counsel.get("/licenses/GPL")
    is_saved = saved.text_at("notice") == "v2"
    if reply.end is :status(200) { expect is_saved }
    expect saved.json_at("duties") == if is_saved { `["share"]` } else { `["patents"]` }
  })
}

// ## The policy

test "counsel says which duties each outgoing license accepts" {
  with_server(() => {
    team = new_team()
    team.set_duty("share", ["compiled_in"])
    expect team.counsel.put("/policy/Closed", `{"accepts":["share"]}`).status() == 200
    expect team.counsel.put("/policy/Closed", `{"accepts":[]}`).status() == 200
    expect team.counsel.put("/policy/Open", `{"accepts":["share"]}`).status() == 200
    expect team.counsel.put("/policy/Open", `{"accepts":["shear"]}`).status() == 422
    expect team.counsel.get("/policy").json_at("outgoing")
      == `[{"name":"Closed","accepts":[]},{"name":"Open","accepts":["share"]}]`

    expect team.counsel.delete("/policy/Open").status() == 204
    expect team.counsel.get("/policy").int_at("outgoing.size") == 1
  })
}

test "only one of two callers gets the policy's last place" {
  with_server(() => {
    counsel = add_account("cy", "counsel")
    for number in 0..49 { _ = counsel.put("/policy/old-{number}", `{"accepts":[]}`) }
    statuses = tasks.map_index(2, i => counsel.put("/policy/new-{i}", `{"accepts":[]}`).status())
    expect statuses.sorted() == [200, 409]
    expect counsel.put("/policy/old-0", `{"accepts":[]}`).status() == 200
  })
}
