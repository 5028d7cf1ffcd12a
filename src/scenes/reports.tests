// What the service says of a product as it is now.
import json
import keys
import random
import tasks
import server/scenarios
import ../comparisons { enter_world }
import ../model
import ../model_writes { Entry }
import ../scenes {
  app_releases, app_under_gpl, approved_example, borrowed, example, expect_bad_field,
  expect_not_found, new_team, ours, released_example, startup, with_server,
}

with scenarios
with Keys, keys.KeyChecks = scenes.fake_keys()

// ## The summary

test "the acceptable licenses follow the links and counsel's rules as they change" {
  with_server(() => {
    team = startup()
    team.borrow("server", ["MIT"])
    team.borrow("readline", ["GPL-3.0"])
    team.link("server", "compiled_in", "readline")
    team.link("app", "run_separately", "server")
    expect team.acceptable() == `["GPL-3.0","Proprietary"]`

    team.set_duty("share", ["compiled_in", "run_separately"])
    expect team.dev.get("/products/app").body
      == `{"acceptable":["GPL-3.0"],"refused":[{"outgoing":"Proprietary","objections":1}],"unknown":[],"own":[]}`

    team.borrow("readline", ["GPL-3.0", "MIT"])
    expect team.acceptable() == `["GPL-3.0","Proprietary"]`

    // No outgoing license accepts a new duty until counsel says so.
    team.set_duty("patents", ["run_separately"])
    team.set_license("MIT", ["credit", "patents"], "Permission is hereby granted...")
    expect team.acceptable() == "[]"
  })
}

test "an unknown license blocks while it's shipped, until counsel enters it" {
  with_server(() => {
    team = startup()
    team.borrow("pad", ["MIT", "WTFPL"])
    team.link("app", "build_only", "pad")
    expect team.acceptable() == `["GPL-3.0","Proprietary"]`
    expect team.dev.get("/products/app").json_at("unknown")
      == `[{"component":"pad","licenses":["WTFPL"],"is_shipped":false}]`

    team.link("app", "run_separately", "pad")
    expect team.acceptable() == "[]"
    team.set_license("WTFPL", [], "Do what you want.")
    expect team.acceptable() == `["GPL-3.0","Proprietary"]`
    expect team.counsel.delete("/licenses/WTFPL").status() == 204
    expect team.acceptable() == "[]"
  })
}

test "the summary says which components with unknown licenses are shipped" {
  with_server(() => {
    team = startup()
    team.borrow("blob", [])
    team.borrow("pad", ["WTFPL", "MIT", "Beerware"])
    team.borrow("tool", ["Mystery"])
    team.link("app", "run_separately", "pad")
    team.link("pad", "compiled_in", "blob")
    team.link("pad", "build_only", "tool")

    summary = team.dev.get("/products/app")
    expect summary.json_at("acceptable") == "[]"
    expect summary.json_at("refused")
      == `[{"outgoing":"GPL-3.0","objections":2},{"outgoing":"Proprietary","objections":2}]`
    expect summary.json_at("unknown")
      == `[{"component":"blob","licenses":[],"is_shipped":true},`
        + `{"component":"pad","licenses":["WTFPL","Beerware"],"is_shipped":true},`
        + `{"component":"tool","licenses":["Mystery"],"is_shipped":false}]`
  })
}

test "a library that's marked as our own shows in the summary" {
  with_server(() => {
    team = example()
    expect team.counsel.get("/products/app").json_at("own") == "[]"

    team.own("readline")
    summary = team.counsel.get("/products/app")
    expect summary.json_at("acceptable") == `["GPL-3.0","Proprietary"]`
    expect summary.json_at("own") == `["readline"]`
  })
}

test "the summary lists our own parts once each, in order, without touching the approval" {
  with_server(() => {
    team = approved_example()
    for name in ["tool", "core", "Web", "elsewhere"] { team.own(name) }
    team.link("shell", "build_only", "tool")
    team.link("tool", "run_separately", "Web")
    team.link("tool", "compiled_in", "core")
    team.link("app", "compiled_in", "core")
    team.link("core", "compiled_in", "app")
    team.link("elsewhere", "compiled_in", "app")
    expect team.counsel.get("/products/app").json_at("own") == `["Web","core","tool"]`
    expect team.standing() == "current"
  })
}

test "a product is judged by its own parts, even if they form a cycle" {
  with_server(() => {
    team = startup()
    team.borrow("a", ["MIT"])
    team.borrow("outsider", ["GPL-3.0"])
    for (container, component) in [("app", "a"), ("a", "a"), ("a", "app"), ("outsider", "app")] {
      team.link(container, "compiled_in", component)
    }

    expect team.acceptable() == `["GPL-3.0","Proprietary"]`
    expect team.dev.get("/products/a").status() == 404
    expect team.dev.get("/products/nothing").status() == 404
  })
}

// Each write deletes its old rows and then adds the new. In between, Proprietary looks acceptable.
test "a report that races with writes never accepts a license that's refused before and after" {
  set_time_limit(5m)
  with_server(() => {
    team = startup()
    expect team.send_import([ours("app", ["old"]), borrowed("old", ["GPL-3.0"])]).status() == 204

    // The GPL moves from the old part to the one that replaces it.
    swap: List<Entry> = [
      ours("app", ["new"]),
      borrowed("new", ["GPL-3.0"]),
      borrowed("old", ["MIT"]),
    ]
    _ = simulate(only: [], () => tasks.map_index(3, i => match i {
      0 => expect team.send_import(swap).status() == 204
      1 => team.set_license("GPL-3.0", ["share"], "v2")
      else => for _ in 0..2 { expect team.acceptable() == `["GPL-3.0"]` }
    }))
  })
}

// ## Findings and objections

test "an objection shows each license that's offered, and the chain behind it" {
  with_server(() => {
    team = startup()
    team.set_license("AGPL", ["share"], "AGPL text")
    team.borrow("shell", ["MIT"])
    team.borrow("readline", ["GPL-3.0", "AGPL"])
    team.borrow("blob", [])
    team.link("app", "compiled_in", "shell")
    team.link("shell", "compiled_in", "readline")
    team.link("app", "run_separately", "blob")

    reply = team.dev.get("/products/app/under/Proprietary/objections")
    expect reply.int_at("items.size") == 2
    expect reply.text_at("items.0.ruling") == "unknown_license"
    expect reply.json_at("items.0.shipped_by")
      == `[{"container":"app","link":"run_separately","component":"blob"}]`

    expect reply.text_at("items.1.ruling") == "refused_duties"
    expect reply.json_at("items.1.alternatives")
      == `[{"license":"GPL-3.0","is_known":true,"duties":["credit","share"],"refused":["share"]},`
        + `{"license":"AGPL","is_known":true,"duties":["share"],"refused":["share"]}]`
    expect reply.json_at("items.1.chains")
      == `[{"duties":["share"],"links":[{"container":"app","link":"compiled_in","component":"shell"},`
        + `{"container":"shell","link":"compiled_in","component":"readline"}]}]`

    expect team.dev.get("/products/app/under/Other/objections").status() == 404
  })
}

test "findings come in pages, and say which license each component is taken under" {
  with_server(() => {
    team = startup()
    for name in ["a&b", "Z"] {
      team.borrow(name, ["GPL-3.0", "MIT"])
      team.link("app", "compiled_in", name)
    }

    expect team.dev.get("/products/app/under/GPL-3.0/findings").text_at("items.0.license")
      == "GPL-3.0"
    path = "/products/app/under/Proprietary/findings?limit=1"
    first = team.dev.get(path)
    expect first.text_at("items.0.component") == "Z" and first.text_at("items.0.license") == "MIT"
    expect first.text_at("items.0.alternatives.0.refused.0") == "share"
    second = team.dev.get("{path}&after={first.text_at("next")}")
    expect second.text_at("items.0.component") == "a&b" and not second.body.contains(`"next":"`)
    for made_up in ["Z", "a%26b", "lodash", "AAAA"] {
      expect team.dev.get("{path}&after={made_up}").status() == 400
    }
  })
}

test "a page of findings or of a release's components starts after any name, and ends at its limit" {
  with_server(() => {
    dev = released_example().dev
    for path in ["{app_under_gpl}/findings", "{app_releases}/1.0/components"] {
      pages: List<(Text, List<Text>, Text?)> = [
        ("limit=1", ["readline"], "cmVhZGxpbmU"),
        ("limit=2", ["readline", "shell"], none),
        ("after=cw", ["shell"], none),  // This is the name "s".
        ("after=eno", [], none),        // This is "zz".
      ]
      for (query, listed, next) in pages {
        page = json.parse(dev.get("{path}?{query}").body)
        expect page.at("items").items().map(item => item.at("component").text()) == listed
        expect page.at("next").opt_text() == next
      }

      for limit in [0, 101] { expect_bad_field(dev.get("{path}?limit={limit}"), "limit") }
    }

    expect dev.get("{app_under_gpl}/findings?after=eno").text_at("version")
      == dev.get("{app_releases}/1.0").text_at("version")
  })
}

test "a client that escapes its query, as HTTP libraries do, is shown every objection" {
  with_server(() => {
    team = startup()
    listed = each<List<Text>>(["Acme SDK 1", "Acme SDK 2"], ["@acme/a@1.0", "@acme/b@1.0"])
    for name in listed {
      team.borrow(name, ["GPL-3.0"])
      team.link("app", "compiled_in", name)
    }

    path = "/products/app/under/Proprietary/objections?limit=1"
    second = team.dev.get("{path}&after={team.dev.get(path).text_at("next").percent_encode()}")
    expect second.int_at("items.size") == 1 and second.text_at("items.0.component") == listed[1]
  })
}

// ## Notices

test "notices come back once each, byte for byte" {
  with_server(() => {
    team = startup()
    awkward = " © Zoë, e\u{301} \"A\\B\" <a@b.c>\r\n\t'; -- %s \u{1F600}\u{FEFF}\u{1} \n\n"
    team.set_license("MIT", ["credit"], "MIT{awkward}")
    for name in ["a", "b"] {
      team.borrow(name, ["GPL-3.0", "MIT"], awkward)
      team.link("app", "compiled_in", name)
    }

    team.borrow("compiler", ["GPL-3.0"], "© a build tool")
    team.link("app", "build_only", "compiler")

    reply = team.dev.get("/products/app/under/Proprietary/notices")
    expect reply.int_at("notices.size") == 2
    expect reply.text_at("notices.0.text") == "MIT{awkward}"
    expect reply.text_at("notices.1.text") == awkward
    expect reply.json_at("notices.1.components") == `["a","b"]`
    expect team.dev.get("/products/app/under/GPL-3.0/notices").text_at("notices.0.text")
      == "GNU GENERAL PUBLIC LICENSE..."
  })
}

test "there's no notice list while there's an objection" {
  with_server(() => {
    team = startup()
    team.borrow("lib", [each("GPL-3.0", "Mystery")])
    team.link("app", "compiled_in", "lib")
    reply = team.dev.get("/products/app/under/Proprietary/notices")
    expect reply.status() == 409 and reply.text_at("code") == "not_acceptable"
  })
}

// ## Every report

test "a report says that its product is missing before it says that its outgoing license is" {
  with_server(() => {
    dev = released_example().dev
    for report in ["findings", "notices", "approval", "approval/changes"] {
      for (product, message) in [
        ("nope", "there's no component of our own with that name"),
        ("shell", "there's no component of our own with that name"),
        ("app", "the policy has no such outgoing license"),
      ] {
        expect_not_found(dev.get("/products/{product}/under/Nope/{report}"), message)
      }

      // Only an approval reads both names before it looks for either.
      expect dev.get("/products/nope/under/%20Nope/{report}").status()
        == if report == "approval" { 400 } else { 404 }
    }
  })
}

test "every report agrees with the model, as the products and the rules are rewritten" {
  set_time_limit(5m)
  with_server(() => {
    team = new_team()
    var rng = random.new(each(1, 2, 3)), with_notices = 0, refused = 0, other_products = 0
    for _ in 0..40 {
      world = model.random_world(edit rng)
      enter_world(team, world)
      comparisons.expect_reports(team.dev, world)

      closed = world.policy[0]
      is_acceptable = world.objections("app", closed).is_empty()
      approving = team.counsel.put("/products/app/under/Closed/approval", "")
      expect approving.status() == if is_acceptable { 200 } else { 409 }

      if not is_acceptable { refused += 1 }
      if is_acceptable and world.notices("app", closed).size > 0 { with_notices += 1 }
      other_products += world.products().size - 1
    }

    // So each kind of world was really tried.
    expect with_notices >= 5 and refused >= 5 and other_products >= 5
  })
}
