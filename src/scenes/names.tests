// Names that mean something in a URL.
import json
import keys
import random
import tasks
import server/scenarios { TestClient }
import ../awkward_names
import ../scenes {
  add_account, admin, app_releases, borrowed, duty_body, file_in, in_path, ours, read_pages,
  release_body, startup, with_server,
}

with scenarios
with Keys, keys.KeyChecks = scenes.fake_keys()

test "the pages of each list have every item once, whether or not the client escapes `next`" {
  with_server(() => {
    team = startup()
    var rng = random.new(each(1, 2, 3))
    drawn = awkward_names.draw(edit rng, 12)
    libraries = drawn.map(name => borrowed(name, ["GPL-3.0"]))
    expect team.send_import(libraries + [ours("app", drawn.map(name => name[..]))]).status() == 204

    team.approve("GPL-3.0")
    for label in reverse drawn { expect team.release(label, "GPL-3.0").status() == 200 }
    team.set_license("GPL-3.0", ["credit", "share"], "Reworded")

    lists: List<(Text, Text, List<Text>)> = [
      ("/duties?", "name", ["credit", "share"]),
      ("/licenses?", "name", ["GPL-3.0", "MIT"]),
      ("/components?origin=borrowed&", "name", drawn),
      ("/parts?", "component", drawn),
      ("/products/app/under/Proprietary/objections?", "component", drawn),
      ("/products/app/under/GPL-3.0/findings?", "component", drawn),
      ("/products/app/under/GPL-3.0/approval/changes?", "component", drawn),
      ("{app_releases}?", "label", drawn.reversed()),
      ("{app_releases}/{in_path(drawn[0])}/components?", "component", drawn),
      ("{app_releases}/{in_path(drawn[0])}/changes?", "component", drawn),
    ]
    for escapes_query in [false, true] {
      for (path, field, expected) in lists {
        expect read_pages(team.dev, path, field, escapes_query) == expected
      }
    }
  })
}

test "a product can be approved though a lock file names things by paths or addresses" {
  with_server(() => {
    team = startup()
    (product, license) = each(("app", "SEE LICENSE IN docs/../LICENSE"), ("//cmd:app", "Custom"))
    expect team.send_import([ours(product, ["new"]), borrowed("new", [license])]).status() == 204

    terms = `{"duties":["credit"],"notice":"text"}`
    expect team.counsel.put("/licenses/{in_path(license)}", terms).status() == 200
    expect team.counsel.put("/products/{in_path(product)}/under/Proprietary/approval", "").status()
      == 200
  })
}

test "a path that's refused for a name in it says how to write that name" {
  with_server(() => {
    dev = add_account("dev", "developer")
    name = each("../shared", `..\Shared`, "https://host/lib")
    reply = dev.get("/products/{name.percent_encode()}/under/Proprietary/notices")
    expect reply.status() == 400 and reply.text_at("code") == "odd_path"
    expect reply.text_at("error").contains("%20hex:")
  })
}

test "any name that's allowed works in every place of every path" {
  with_server(() => {
    team = startup()
    var rng = random.new(each(1, 2, 3))
    for name in awkward_names.draw(edit rng, 15) {
      at = in_path(name)
      (link, under) = ("/components/{at}/parts/{at}/compiled_in", "/products/{at}/under/{at}")
      writes: List<(TestClient, Text, Text, Int)> = [
        (admin(), "/accounts/{at}", `{"role":"counsel"}`, 200),
        (team.counsel, "/duties/{at}", duty_body(["compiled_in"]), 200),
        (team.counsel, "/licenses/{at}", `{"duties":["share"],"notice":"v2"}`, 200),
        (team.counsel, "/policy/{at}", `{"accepts":[]}`, 200),
        (team.dev, "/components/{at}", `{"origin":"own"}`, 200),
        (team.dev, link, "", 204),
        (team.counsel, "{under}/approval", "", 200),
      ]
      for (who, path, body, status) in writes { expect who.put(path, body).status() == status }

      for list in ["duties", "licenses", "components"] {
        expect team.dev.get("/{list}/{at}").text_at("name") == name
      }

      expect team.dev.get("/parts?container={name.percent_encode()}").text_at("items.0.component")
        == name
      expect team.dev.get("/products/{at}").json_at("acceptable").contains(json.quote(name))
      for report in [
        "objections", "findings", "notices", "notices.txt", "approval", "approval/changes",
      ] {
        expect team.dev.get("{under}/{report}").status() == 200
      }

      for (who, path, _, _) in reverse writes { expect who.delete(path).status() == 204 }
    }
  })
}

// A product that has a release can't be removed, so the test above can't make one.
test "any name that's allowed works in every place of a release's paths" {
  with_server(() => {
    team = startup()
    var rng = random.new(each(1, 2, 3))
    for name in awkward_names.draw(edit rng, 15) + ["releases", "a/changes", "a/notices.txt"] {
      at = in_path(name)
      team.own(name)
      expect team.counsel.put("/policy/{at}", `{"accepts":[]}`).status() == 200
      expect team.counsel.put("/products/{at}/under/{at}/approval", "").status() == 200

      path = "/products/{at}/releases/{at}"
      expect team.dev.put(path, release_body(name)).text_at("outgoing") == name
      expect team.dev.get(path).text_at("label") == name
      expect team.dev.get("/products/{at}/releases").text_at("items.0.label") == name
      expect file_in(team.dev.get("{path}/notices.txt"))
        == "Third-party notices for {name} {name}\n"
      for report in ["notices", "components", "changes", "changes?to={name.percent_encode()}"] {
        expect team.dev.get("{path}/{report}").status() == 200
      }
    }
  })
}
