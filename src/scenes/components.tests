// What developers enter one at a time: the components, and the links between them.
import json
import keys
import random
import tasks
import server/scenarios
import server/test_db
import ../comparisons { enter_world }
import ../model
import ../scenes {
  add_account, approved_example, example, expect_bad_field, new_team, read_pages, released_example,
  restore_foreign_keys, with_prepared_server, with_server,
}

with scenarios
with Keys, keys.KeyChecks = scenes.fake_keys()

// ## Components

test "a developer records, changes and removes a component, whose name may have a slash" {
  with_server(() => {
    (dev, path) = (add_account("dev", "developer"), "/components/@acme%2Fpad@1.0")
    expect dev.put("/components/app", `{"origin":"own"}`).status() == 200
    expect dev.put(path, `{"origin":"borrowed","notice":"© Ann"}`).status() == 200
    expect dev.put(path, `{"origin":"borrowed","licenses":["MIT","A \"b\", {c}"]}`).status() == 200
    expect dev.get("/components?origin=borrowed").json_at("items")
      == `[{"name":"@acme/pad@1.0","origin":"borrowed","licenses":["MIT","A \"b\", {c}"]}]`

    expect dev.delete(path).status() == 204
    expect dev.get(path).status() == 404 and dev.get("/components/app").status() == 200
  })
}

test "a component has to say whose it is, and our own can't hide a license" {
  with_server(() => {
    dev = add_account("dev", "developer")
    for description in [
      `{"licenses":["GPL"]}`,
      `{"origin":"own","licenses":["GPL"]}`,
      `{"origin":"own","notice":"© Ann"}`,
      `{"origin":"borrowed","license":"GPL"}`,
      `{"origin":"borrowed","licenses":["GPL","GPL"]}`,
    ] {
      expect dev.put("/components/lib", description).status() == 400
    }
  })
}

test "setting one component without a notice removes the saved one" {
  with_server(() => {
    team = approved_example()
    team.borrow("shell", ["MIT"])
    expect team.dev.get("/components/shell").body
      == `{"name":"shell","origin":"borrowed","licenses":["MIT"]}`
  })
}

test "a component's notice may be null, even if it's our own" {
  with_server(() => {
    dev = released_example().dev
    expect dev.put("/components/core", `{"origin":"own","notice":null}`).status() == 200

    shell = dev.put("/components/shell", `{"origin":"borrowed","licenses":["MIT"],"notice":null}`)
    expect shell.status() == 200
    expect shell.body == `{"name":"shell","origin":"borrowed","licenses":["MIT"]}`
  })
}

test "a component may have 8 licenses, and a notice of 100,000 bytes" {
  with_server(() => {
    team = released_example()
    (licenses, notice) = (List.filled_by(8, i => "L{i}"), "é".repeat(50_000))
    team.borrow("lib", licenses, notice)

    too_many = json.object().put("origin", "borrowed").put("licenses", licenses + ["L8"])
    expect_bad_field(team.dev.put("/components/lib", too_many.finish()), "licenses")
    too_long = json.object().put("origin", "borrowed").put("notice", "{notice}x")
    expect team.dev.put("/components/lib", too_long.finish()).status() == 400
  })
}

test "a restored database removes a component that only contains itself" {
  with_prepared_server([restore_foreign_keys], () => {
    team = example()
    team.borrow("loop", ["MIT"])
    team.link("loop", "compiled_in", "loop")
    expect team.dev.delete("/components/loop").status() == 204
    expect team.dev.delete("/components/shell").status() == 409
    expect team.dev.get("/parts").json_at("items")
      == `[{"container":"app","link":"compiled_in","component":"shell"},`
        + `{"container":"shell","link":"compiled_in","component":"readline"}]`
    expect test_db.rows("select link from part").size == 2
  })
}

// ## Links

test "a developer links components, and a component that's in use can't be removed" {
  with_server(() => {
    dev = add_account("dev", "developer")
    for name in ["app", "a%2Flib"] { _ = dev.put("/components/{name}", `{"origin":"own"}`) }
    for link in ["compiled_in", "compiled_in", "build_only"] {
      expect dev.put("/components/app/parts/a%2Flib/{link}", "").status() == 204
    }

    expect dev.put("/components/app/parts/a%2Flib/glued_on", "").status() == 404
    expect dev.put("/components/app/parts/other/compiled_in", "").status() == 404
    expect dev.delete("/components/app/parts/a%2Flib/build_only").status() == 204
    expect dev.get("/parts?component=a%2Flib").json_at("items")
      == `[{"container":"app","link":"compiled_in","component":"a/lib"}]`
    expect dev.get("/parts?container=a%2Flib").int_at("items.size") == 0

    expect dev.delete("/components/a%2Flib").status() == 409
    expect dev.delete("/components/app").status() == 204
    expect dev.delete("/components/a%2Flib").status() == 204
  })
}

test "the list of links is narrowed by container, by component or by both" {
  with_server(() => {
    team = released_example()
    for link in ["run_separately", "build_only"] { team.link("app", link, "readline") }
    from_app = `{"container":"app","link":"build_only","component":"readline"},`
      + `{"container":"app","link":"run_separately","component":"readline"}`
    from_shell = `{"container":"shell","link":"compiled_in","component":"readline"}`

    by_both = "/parts?container=app&component=readline"
    expect team.dev.get(by_both).json_at("items") == "[{from_app}]"
    expect read_pages(team.dev, "{by_both}&", "link") == ["build_only", "run_separately"]
    expect team.dev.get("/parts?component=readline").json_at("items") == "[{from_app},{from_shell}]"
    for query in ["container=nope", "component=nope"] {
      reply = team.dev.get("/parts?{query}")
      expect reply.status() == 200 and reply.json_at("items") == "[]"
    }
  })
}

test "the list of links goes on from a container that has since been removed" {
  with_server(() => {
    team = example()
    next = team.dev.get("/parts?limit=1").text_at("next")
    expect team.dev.delete("/components/app").status() == 204
    expect team.dev.get("/parts?after={next}").body
      == `{"items":[{"container":"shell","link":"compiled_in","component":"readline"}]}`

    for name in ["shell", "readline"] {
      expect team.dev.delete("/components/{name}").status() == 204
      expect team.dev.get("/parts?after={next}").body == `{"items":[]}`
    }

    expect team.dev.get("/parts?after=app").status() == 400
  })
}

test "when two developers add parts to one component at once, both are kept" {
  with_server(() => {
    devs = [add_account("ann", "developer"), add_account("bo", "developer")]
    for name in ["app", "lib0", "lib1"] {
      _ = devs[0].put("/components/{name}", `{"origin":"own"}`)
    }

    statuses =
      tasks.map_index(2, i => devs[i].put("/components/app/parts/lib{i}/compiled_in", "").status())
    expect statuses == [204, 204]
    expect devs[0].get("/parts?container=app").int_at("items.size") == 2
  })
}

test "pages of links agree with the model, whatever their size" {
  set_time_limit(5m)
  with_server(() => {
    team = new_team()
    var rng = random.new(1)
    for _ in 0..25 {
      var world = model.random_world(edit rng)
      for edit component in world.components { component.parts.truncate(rng.below(5)) }
      enter_world(team, world)
      for limit in 1..=6 { comparisons.expect_pages_of_links(team.dev, world, limit) }
    }
  })
}
