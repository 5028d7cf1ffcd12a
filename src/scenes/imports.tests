// Importing a lock file.
import json
import keys
import random
import tasks
import server/scenarios { TestClient, becomes_true, wait }
import ../awkward_names
import ../comparisons { enter_world }
import ../model
import ../model_writes { Entry }
import ../scenes {
  Team, app_file, approved_example, borrowed, example, example_sections, expect_bad_field,
  expect_clash, expect_conflict, expect_own_component, file_in, in_path, new_team, ours,
  released_example, startup, with_server,
}

with scenarios
with Keys, keys.KeyChecks = scenes.fake_keys()

// Gives app just one part, which is under the MIT license.
fn app_with(name: Str) -> List<Entry> { [ours("app", [name]), borrowed(name, ["MIT"])] }

// The entry of shell in README.md's example, but with these parts. It leaves out the notice.
fn shell_with(inside: [Str]) -> Entry { borrowed("shell", ["MIT", "GPL-3.0"], inside) }

fn startup_with_old_part() -> Team {
  team = startup()
  team.borrow("old", ["GPL-3.0"])
  team.link("app", "compiled_in", "old")
  team
}

fn notice_of(client: TestClient, name: Str) -> Text? {
  reply = client.get("/components/{in_path(name)}")
  expect reply.status() == 200
  json.parse(reply.body).at("notice").opt_text()
}

fn origin_of(client: TestClient, name: Str) -> Text {
  client.get("/components/{in_path(name)}").text_at("origin")
}

fn objected_to(client: TestClient, product: Str) -> Set<Text> {
  reply = client.get("/products/{in_path(product)}/under/Closed/objections")
  Set.of(json.decode<List<model.Finding>>(reply.json_at("items")).map(each => each.component))
}

// ## What's saved

test "an import replaces the parts of the components that it lists" {
  with_server(() => {
    team = startup_with_old_part()
    team.link("old", "build_only", "app")
    expect team.send_import(app_with("new")).status() == 204
    expect team.acceptable() == `["GPL-3.0","Proprietary"]`
    expect team.dev.get("/parts").json_at("items")
      == `[{"container":"app","link":"compiled_in","component":"new"},`
        + `{"container":"old","link":"build_only","component":"app"}]`
    expect team.send_import([]).status() == 204
  })
}

test "an entry may leave out its licenses" {
  with_server(() => {
    (dev, origin) = (startup().dev, each("own", "borrowed"))
    body = "\{\"components\":[\{\"name\":\"new\",\"origin\":\"{origin}\",\"parts\":[]}]}"
    expect dev.post("/imports", body).status() == 204
    expect dev.get("/components/new").json_at("licenses") == "[]"
  })
}

test "an import with a mistake changes nothing" {
  with_server(() => {
    (team, app, new) = (startup_with_old_part(), ours("app", ["new"]), borrowed("new", ["MIT"]))
    reply = team.send_import([ours("app", ["gnu"]), new])
    expect reply.status() == 422 and reply.text_at("field") == "components[0].parts[0].component"

    for wrong in [Entry { ..new, name: "app" }, Entry { ..new, origin: "own" }] {
      expect team.send_import([app, wrong]).status() == 400
    }

    // An Entry can't leave out its parts or misspell a field, so these are written out.
    for wrong in [
      `{"name":"new","origin":"borrowed","licenses":["MIT"]}`,
      `{"name":"new","origin":"borrowed","license":["MIT"],"parts":[]}`,
    ] {
      body = "\{\"components\":[{json.encode(app)},{wrong}]}"
      expect team.dev.post("/imports", body).status() == 400
    }

    expect team.dev.get("/components/new").status() == 404 and team.acceptable() == `["GPL-3.0"]`
  })
}

test "an import is saved whole or not at all, whatever fails" {
  set_time_limit(5m)
  with_server(() => {
    team = startup_with_old_part()
    reply = simulate(() => team.send_import(app_with("new")))

    // An import outlives its connection, for up to 2m, and could end between the two reads below.
    if reply.end is not :status(204) { wait(3m) }
    expect becomes_true(2m, () => team.dev.get("/parts").end is :status(200))

    is_saved = team.dev.get("/components/new").status() == 200
    if reply.end is :status(204) { expect is_saved }
    listed = team.dev.get("/parts")
    expect listed.int_at("items.size") == 1
    expect listed.text_at("items.0.component") == if is_saved { "new" } else { "old" }
  })
}

test "when two imports race, the product has the parts of just one of them" {
  with_server(() => {
    team = startup_with_old_part()
    statuses = simulate(only: [], () => tasks.map_index(2, i => {
      team.send_import(app_with("new{i}")).status()
    }))

    listed = team.dev.get("/parts")
    expect statuses == [204, 204] and listed.int_at("items.size") == 1
    expect listed.text_at("items.0.component") is "new0" | "new1"
  })
}

test "an import that leaves out a notice keeps it, and so takes nothing from its component" {
  with_server(() => {
    (team, shell) = (approved_example(), shell_with(["readline"]))
    same: List<Entry> = [ours("app", ["shell"]), shell, borrowed("readline", ["GPL-3.0"])]
    imports: List<(List<Entry>, Bool?)> = [
      (same, none),
      (same, true),
      ([ours("two", ["shell"]), shell], none),
    ]
    for (entries, overwrite) in imports {
      expect team.send_import(entries, overwrite).status() == 204
      expect file_in(team.dev.get(app_file)) == "Third-party notices for app\n{example_sections}"
      expect notice_of(team.dev, "shell") == "(c) Bo"
      expect team.standing() == "current"
    }

    expect file_in(team.dev.get("/products/two/under/GPL-3.0/notices.txt"))
      == "Third-party notices for two\n{example_sections}"
  })
}

test "an import removes a notice by a null, which takes from its component" {
  with_server(() => {
    team = approved_example()
    shell = Entry { ..shell_with(["readline"]), notice: some(none) }
    expect_clash(team.send_import([shell]), 0, "shell", "app")

    expect team.send_import([shell, ours("app", ["shell"])]).status() == 204
    expect notice_of(team.dev, "shell") is none
    expect team.standing() == "changed"
  })
}

test "an import may give a component of our own a null notice, but no text" {
  with_server(() => {
    team = released_example()
    team.own("core")
    expect team.send_import([Entry { ..ours("core", []), notice: some(none) }]).status() == 204
    expect_bad_field(team.send_import([Entry { ..ours("core", []), notice: "x" }]), "components[0]")
  })
}

test "an import keeps a notice through new licenses, but not once the component is our own" {
  with_server(() => {
    (team, app) = (approved_example(), ours("app", ["shell"]))
    relicensed = borrowed("shell", ["GPL-3.0"], ["readline"])
    expect team.send_import([app, relicensed]).status() == 204
    expect team.dev.get("/components/shell").body
      == `{"name":"shell","origin":"borrowed","licenses":["GPL-3.0"],"notice":"(c) Bo"}`

    expect team.send_import([app, ours("shell", ["readline"])]).status() == 204
    expect team.dev.get("/components/shell").body == `{"name":"shell","origin":"own","licenses":[]}`
  })
}

test "an import that leaves out a notice never undoes a write to it that races with the import" {
  set_time_limit(5m)
  with_server(() => {
    team = example()
    (name, notice) = each<(Text, Text?)>(("shell", "(c) Di"), ("shell", none), ("zlib", "(c) Di"))
    entries: List<Entry> = [
      ours("app", ["shell", "zlib"]),
      shell_with(["readline"]),
      borrowed("zlib", ["MIT"]),
    ]
    overwrite = each<Bool?>(none, true)
    _ = simulate(only: [], () => tasks.map_index(2, i => match i {
      0 => expect team.send_import(entries, overwrite).status() == 204
      else => team.borrow(name, ["MIT"], notice)
    }))

    expect notice_of(team.dev, name) == notice
  })
}

// This doesn't use the model's rule for what an import saves, in case that loses a notice too.
test "no import changes the notice of a component that stays borrowed, unless it gives one or null" {
  set_time_limit(5m)
  with_server(() => {
    team = new_team()
    var rng = random.new(1), watched = 0
    for _ in 0..150 {
      world = model.sharing_world(edit rng)
      enter_world(team, world)
      listed = model_writes.random_lock_file(edit rng, world)
      reply = team.send_import(listed, if rng.below(2) == 0 { none } else { true })
      for saved in world.components {
        entries = listed.filter(entry => entry.name == saved.name)
        if entries.any(entry => entry.origin == "own" or entry.notice is not none) { continue }

        expect notice_of(team.dev, saved.name) == saved.notice
        if reply.status() == 204 and saved.notice is not none { watched += entries.size }
      }
    }

    expect watched >= 20
  })
}

// ## What's refused

test "one product's import doesn't clear another's objection" {
  with_server(() => {
    team = example()
    entries: List<Entry> = [ours("two", ["shell"]), shell_with([])]
    reply = team.send_import(entries)
    expect team.dev.get("/products/app").json_at("refused")
      == `[{"outgoing":"Proprietary","objections":1}]`
    expect_clash(reply, 1, "shell", "app")
    expect team.dev.get("/components/two").status() == 404

    expect team.send_import(entries, overwrite: true).status() == 204
    expect team.dev.get("/products/app").json_at("acceptable") == `["GPL-3.0","Proprietary"]`
  })
}

test "an import may add to a shared component, but not change one further down" {
  with_server(() => {
    team = example()
    two = ours("two", ["shell"])
    expect team.send_import([two, shell_with(["readline", "zlib"]), borrowed("zlib", ["MIT"])])
        .status()
      == 204

    expect_clash(team.send_import([two, borrowed("readline", ["MIT"])]), 1, "readline", "app")
  })
}

test "what contains a component's user isn't itself a user" {
  with_server(() => {
    team = example()
    team.own("suite")
    team.link("suite", "compiled_in", "app")
    expect team.send_import([ours("app", ["shell"]), shell_with([])]).status() == 204
  })
}

test "an import that clashes and has a mistake is told of the mistake" {
  with_server(() => {
    reply = example().send_import([shell_with([]), ours("two", ["nothing"])])
    expect reply.status() == 422 and reply.text_at("field") == "components[1].parts[0].component"
  })
}

test "a clash is found, and named as it's spelled, whatever the names and the notice hold" {
  with_server(() => {
    team = startup()
    var rng = random.new(each(1, 2, 3))
    by_hand: List<Text> = [
      `"a"\{user}`,
      "x".repeat(200),
      "y".repeat(200),
      "z".repeat(200),
      `{message}`,
      "message",
    ]
    for pair in (awkward_names.draw(edit rng, 12) + by_hand).chunks(2) {
      (user, name) = (pair[0], pair[1])
      notice = " © e\u{301} \"{name}\"\r\n\u{1F600}\u{FEFF}\u{1}\\u0000"
      saved = Entry { ..borrowed(name, [user, name], [name]), notice }
      expect team.send_import([ours(user, [name]), saved]).status() == 204
      expect team.send_import([saved]).status() == 204

      expect_clash(team.send_import([Entry { ..saved, notice: "{notice} " }]), 0, name, user)
    }
  })
}

test "each refusal is a whole sentence, even if the names in it are user and component" {
  with_server(() => {
    (team, component) = (released_example(), Entry { ..borrowed("component", []), notice: "x" })
    expect team.send_import([ours("user", ["component"]), component]).status() == 204

    taking = team.send_import([Entry { ..component, notice: some(none) }])
    expect_conflict(taking, "shared_component")
    expect taking.text_at("error")
      == "components[0]: this would take from component, which user also uses. To do it anyway, set overwrite"

    disowning = team.send_import([borrowed("user", [])])
    expect_conflict(disowning, "own_component")
    expect disowning.text_at("error")
      == "components[0]: this would make user borrowed, though it's our own. To do it anyway, set overwrite"
  })
}

test "a lock file's library doesn't replace our own component of the same name" {
  with_server(() => {
    team = approved_example()
    for (name, inside) in [("core", "readline"), ("web", "core")] {
      team.own(name)
      team.link(name, "compiled_in", inside)
    }

    entries: List<Entry> = [ours("cli", ["core"]), borrowed("core", ["MIT"])]
    for sent in [entries, entries + [ours("web", ["core"])]] {
      expect_own_component(team.send_import(sent), 1, "core")
      expect team.dev.get("/components/cli").status() == 404
      expect team.dev.get("/products/web").json_at("refused")
        == `[{"outgoing":"Proprietary","objections":1}]`
    }

    expect team.send_import(entries, overwrite: true).status() == 204
    expect team.dev.get("/products/web").json_at("acceptable") == `["GPL-3.0","Proprietary"]`
  })
}

test "an import can't make our product borrowed, though nothing contains it" {
  with_server(() => {
    team = approved_example()
    expect_own_component(team.send_import([borrowed("app", ["MIT"])]), 0, "app")
    expect team.standing() == "current"
  })
}

test "an import is told of a mistake or a shared component before a component of our own" {
  with_server(() => {
    team = approved_example()
    team.own("solo")
    expect_clash(team.send_import([borrowed("solo", ["MIT"]), shell_with([])]), 1, "shell", "app")
    expect team.send_import([borrowed("solo", ["MIT"], ["nothing"])]).status() == 422
  })
}

test "an import that races with a component's new user never leaves that user without its objection" {
  set_time_limit(5m)
  with_server(() => {
    team = example()
    (taking, sharing) = each(
      (shell_with([]), shell_with(["readline"])),
      (borrowed("readline", ["MIT"]), ours("three", [])),
    )
    replies = simulate(only: [], () => tasks.map_index(2, i => {
      if i == 0 { return team.send_import([ours("app", ["shell"]), taking]) }

      expect team.send_import([ours("two", ["shell"]), sharing]).status() == 204
      team.dev.get("/products/two")
    }))

    // Whichever came first, what the second team was told of its product still holds.
    expect team.dev.get("/products/two").body == replies[1].body
    if replies[0].status() != 204 { expect_clash(replies[0], 1, taking.name, "two") }
  })
}

test "a component that's made our own while an import lists it as borrowed stays our own" {
  set_time_limit(5m)
  with_server(() => {
    team = new_team()
    if each(false, true) { team.borrow("core", ["MIT"]) }
    by_import = each(false, true)
    replies = simulate(only: [], () => tasks.map_index(2, i => match i {
      0 => team.send_import([borrowed("core", ["MIT"])])
      _ if by_import => team.send_import([ours("core", [])])
      else => team.dev.put("/components/core", `{"origin":"own"}`)
    }))

    expect replies[1].status() == if by_import { 204 } else { 200 }
    expect origin_of(team.dev, "core") == "own"
    if replies[0].status() != 204 { expect_own_component(replies[0], 0, "core") }
  })
}

// This doesn't use the model's rule for refusing an import, in case that lets the harm through.
test "no import clears an objection to a product unless it lists some of that product's own work" {
  set_time_limit(5m)
  with_server(() => {
    team = new_team()
    var rng = random.new(each(1, 2)), watched = 0
    for _ in 0..200 {
      world = model.sharing_world(edit rng)
      enter_world(team, world)
      listed = model_writes.random_lock_file(edit rng, world)
      others = world.products().filter(product => listed.all(entry => {
        entry.origin == "borrowed"
          or (entry.name != product and not world.own_inside(product).has(entry.name))
      }))

      before = others.map(product => objected_to(team.dev, product))
      _ = team.send_import(listed)
      for product in world.products() { expect origin_of(team.dev, product) == "own" }
      for at, product in others {
        expect objected_to(team.dev, product).has_all(before[at])
        watched += before[at].size
      }
    }

    expect watched >= 20
  })
}

test "an import is refused just when it takes from an unlisted user, or makes our own work borrowed" {
  set_time_limit(5m)
  with_server(() => {
    team = new_team()
    var rng = random.new(each(1, 2, 3)), taking = 0, disowning = 0
    for _ in 0..150 {
      var world = model.sharing_world(edit rng)
      enter_world(team, world)
      listed = model_writes.random_lock_file(edit rng, world)
      if comparisons.write_both(team, edit world, :import_all(listed, false)) == 409 {
        if model_writes.first_clash(world, listed) is none { disowning += 1 } else { taking += 1 }
      }

      comparisons.expect_saved(team.dev, world)
    }

    expect 20 <= taking <= 80 and disowning >= 5
  })
}
