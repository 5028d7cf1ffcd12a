// What has changed since a release or an approval.
import keys
import sql
import tasks
import server/db { Schema }
import server/scenarios
import server/test_db
import ../database
import ../main
import ../scenes {
  Team, app_approval, app_releases, approval_changes, approved_example, example, expect_conflict,
  in_path, read_pages, readline_use, released_example, shell_use, upgrade, with_server,
}

with scenarios
with Keys, keys.KeyChecks = scenes.fake_keys()

// Returns the JSON of a change, given that of its uses.
fn change_of(component: Str, change: Str, before: Str?, after: Str?) -> Text {
  var text = "\{\"component\":\"{component}\",\"change\":\"{change}\""
  if before is some(use) { text.add(",\"before\":{use}") }
  if after is some(use) { text.add(",\"after\":{use}") }
  text + "}"
}

fn zlib_added() -> Text {
  change_of("zlib", "added", none, shell_use.replace(`,"(c) Bo"`, ""))
}

fn changes_of_upgrade() -> Text {
  listed = [
    change_of("readline", "removed", readline_use, none),
    change_of("shell", "changed", shell_use, shell_use.replace("Bo", "Bo 2027")),
    zlib_added(),
  ]
  "[{listed.join(",")}]"
}

fn changes_from(team: Team, label: Str, query: Str = "") -> Text {
  team.counsel.get("{app_releases}/{in_path(label)}/changes{query}").json_at("items")
}

// The approval of README.md's example, as the last build without releases saved it.
const old_approval: Sql = """
  insert into component (name, origin, licenses) values ('app', 'own', array[]::text[]);
  insert into outgoing values ('GPL-3.0');
  insert into approval
  select id, 'GPL-3.0', 'cy', now(),
    decode('e1baf547355acf690ab14f7ee21048943089b7fb7c0f92983a2a6d4ea4a8d633', 'hex')
  from component
  """

// This is what's left if we go back to that build for a while, and counsel approves again in it.
const outdated_uses: Sql = """
  insert into approved_uses
  select product_id, outgoing, sha256(''), array[]::text[], '\{}' from approval
  """

// ## Since a release

test "a release is compared with the product now, or with another release in either order" {
  with_server(() => {
    team = released_example()
    upgrade(team)
    expect changes_from(team, "1.0") == changes_of_upgrade()
    expect read_pages(team.dev, "{app_releases}/1.0/changes?", "component")
      == ["readline", "shell", "zlib"]

    team.approve("GPL-3.0")
    expect team.release("0.9").status() == 200
    expect changes_from(team, "1.0", "?to=0.9") == changes_of_upgrade()
    backward = "{app_releases}/0.9/changes?to=1.0&"
    expect read_pages(team.dev, backward, "component") == ["readline", "shell", "zlib"]
    expect read_pages(team.dev, backward, "change") == ["added", "changed", "removed"]
    expect changes_from(team, "1.0", "?to=1.0") == "[]"
    for unknown in ["3.0", "", "%00", ".."] {
      expect team.dev.get("{app_releases}/1.0/changes?to={unknown}").status() == 404
    }

    team.borrow("app", [])
    expect team.dev.get("{app_releases}/1.0/changes").status() == 404
    expect changes_from(team, "1.0", "?to=0.9") == changes_of_upgrade()
  })
}

test "a link is only a change if a use differs by it" {
  with_server(() => {
    team = released_example()
    team.link("app", "compiled_in", "readline")
    expect changes_from(team, "1.0") == "[]"

    team.unlink("app", "compiled_in", "readline")
    team.unlink("shell", "compiled_in", "readline")
    team.link("shell", "run_separately", "readline")
    separate = readline_use.replace(`,"share"`, "")
    expect changes_from(team, "1.0")
      == "[{change_of("readline", "changed", readline_use, separate)}]"

    team.unlink("shell", "run_separately", "readline")
    team.link("shell", "build_only", "readline")
    tool = `{"ruling":"usable","is_shipped":false,"license":"GPL-3.0","duties":[],"notices":[]}`
    expect changes_from(team, "1.0") == "[{change_of("readline", "changed", readline_use, tool)}]"
  })
}

// ## Since an approval

test "counsel is shown just what has changed since they last approved" {
  with_server(() => {
    team = approved_example()
    upgrade(team)
    expect team.counsel.get(approval_changes).json_at("items") == changes_of_upgrade()
    team.approve("GPL-3.0")
    expect team.counsel.get(approval_changes).json_at("items") == "[]"

    expect team.counsel.delete(app_approval).status() == 204
    expect team.counsel.get(approval_changes).status() == 404
    expect test_db.rows("select outgoing from approved_uses").is_empty()
  })
}

test "an approval's changes are shown while there's an objection, but not for a borrowed product" {
  with_server(() => {
    team = approved_example()
    team.borrow("blob", ["Mystery"])
    team.link("app", "compiled_in", "blob")
    team.own("readline")
    expect team.standing() == "blocked"

    unknown = `{"ruling":"unknown_license","is_shipped":true,"duties":[],"notices":[]}`
    added = change_of("blob", "added", none, unknown)
    removed = change_of("readline", "removed", readline_use, none)
    expect team.dev.get(approval_changes).json_at("items") == "[{added},{removed}]"
    expect team.dev.get("/products/app/under/Proprietary/approval/changes").status() == 404

    team.borrow("app", [])
    expect team.dev.get(approval_changes).status() == 404
  })
}

// This is a known limit in NOTES.md. It's also why equal versions can't share an inventory.
test "two notices that trade places change a use, though the approval stays current" {
  with_server(() => {
    team = example()
    (gpl, mit) = ("GNU GENERAL PUBLIC LICENSE...", "Permission is hereby granted...")
    team.borrow("readline", ["GPL-3.0"], mit)
    team.borrow("shell", ["MIT"], gpl)
    team.approve("GPL-3.0")
    first = team.release("1.0")

    team.set_license("MIT", ["credit"], gpl)
    team.borrow("shell", ["MIT"], mit)
    expect team.release("2.0").text_at("version") == first.text_at("version")
    expect changes_from(team, "2.0") == "[]"
    expect read_pages(team.dev, "{approval_changes}?", "component") == ["shell"]
    expect changes_from(team, "1.0", "?to=2.0") == team.dev.get(approval_changes).json_at("items")
  })
}

test "an approval from an older build allows a release, but has no record to compare with" {
  (steps, inserts) = each<(Size, List<Sql>)>(
    (8, [old_approval]),
    (database.Migrations.steps.size, [old_approval, outdated_uses]),
  )
  test_db.run(main.main, database.Migrations.steps[..steps], inserts: inserts, () => {
    team = example()
    expect team.standing() == "current"
    expect team.dev.get(approval_changes).json_at("items") == "[]"
    expect team.release("1.0").status() == 200

    team.borrow("zlib", ["MIT"])
    team.link("app", "compiled_in", "zlib")
    expect team.standing() == "changed"
    expect_conflict(team.dev.get(approval_changes), "not_recorded")
    expect changes_from(team, "1.0") == "[{zlib_added()}]"

    team.borrow("zlib", ["Mystery"])
    expect_conflict(team.dev.get(approval_changes), "not_recorded")
    team.borrow("app", [])
    expect team.dev.get(approval_changes).status() == 404

    team.own("app")
    team.borrow("zlib", ["MIT"])
    team.approve("GPL-3.0")
    expect team.dev.get(approval_changes).json_at("items") == "[]"
  })
}
