// The notices file, as its two routes send it.
import keys
import sql
import tasks
import server/scenarios { TestClient, anonymous }
import ../scenes {
  app_file, app_releases, app_under_gpl, approved_example, example_sections, expect_conflict,
  file_in, released_example, with_prepared_server, with_server,
}

with scenarios
with Keys, keys.KeyChecks = scenes.fake_keys()

fn expect_both_notices_refused(client: TestClient, path: Str, status: Int) {
  (file, report) = (client.get("{path}/notices.txt"), client.get("{path}/notices"))
  expect file.status() == status and report.status() == status
  expect file.body == report.body and file.header("content-type") == report.header("content-type")
}

fn expect_first_release_file(client: TestClient) {
  expect file_in(client.get("{app_releases}/1.0/notices.txt"))
    == "Third-party notices for app 1.0\n{example_sections}"
}

// A release of README.md's example, as the last build without notices files saved it.
const old_release: Sql = """
  insert into component (name, origin, licenses) values ('app', 'own', array[]::text[]);
  insert into release
  select id, 1, '1.0', 'GPL-3.0', 'e1baf547355acf690ab14f7ee21048943089b7fb7c0f92983a2a6d4ea4a8d633',
    'ann', now(), 'cy', now(),
    array['credit', 'share', 'GNU GENERAL PUBLIC LICENSE...', 'Permission is hereby granted...', '(c) Bo'],
    '\{"readline":\{"ruling":"usable","is_shipped":true,"license":"GPL-3.0","duties":[0,1],"notices":[2]},'
      || '"shell":\{"ruling":"usable","is_shipped":true,"license":"MIT","duties":[0],"notices":[3,4]}}'
  from component
  """

// ## The product's

test "a developer and counsel get the same notices file" {
  with_server(() => {
    team = approved_example()
    for who in [team.dev, team.counsel] {
      expect file_in(who.get(app_file)) == "Third-party notices for app\n{example_sections}"
    }
  })
}

test "a product's notices file is refused just as its notices are" {
  with_server(() => {
    team = approved_example()
    expect_conflict(team.dev.get("/products/app/under/Proprietary/notices.txt"), "not_acceptable")
    expect_both_notices_refused(team.dev, "/products/app/under/Proprietary", 409)
    expect_both_notices_refused(team.dev, "/products/app/under/Nope", 404)
    expect_both_notices_refused(team.dev, "/products/shell/under/GPL-3.0", 404)
    expect_both_notices_refused(team.dev, "/products/%20app/under/GPL-3.0", 400)
    expect_both_notices_refused(anonymous(), app_under_gpl, 401)

    team.borrow("readline", ["Mystery"])
    expect_both_notices_refused(team.dev, app_under_gpl, 409)
  })
}

test "a notices file has only its first line if no notice is required" {
  with_server(() => {
    team = approved_example()
    team.unlink("app", "compiled_in", "shell")
    team.link("app", "build_only", "shell")
    expect file_in(team.dev.get(app_file)) == "Third-party notices for app\n"
  })
}

test "a notices file needs no approval, and names its product however the path spells it" {
  with_server(() => {
    team = approved_example()
    team.own("@co/cli")
    team.borrow("lib", ["MIT"], "© Åsa")
    team.link("@co/cli", "compiled_in", "lib")
    for name in ["%40co%2Fcli", "%20hex:40636f2f636c69"] {
      expect file_in(team.dev.get("/products/{name}/under/Proprietary/notices.txt"))
        == "Third-party notices for @co/cli\n\n== Copyright notices ==\n\n* lib (MIT)\n\n© Åsa\n"
          + "\n== License texts ==\n\n* lib (MIT)\n\nPermission is hereby granted...\n"
    }
  })
}

// ## A release's

test "a release keeps its notices file while the product's changes, or is refused" {
  with_server(() => {
    team = released_example()
    team.unlink("shell", "compiled_in", "readline")
    team.borrow("shell", ["MIT", "GPL-3.0"])
    team.borrow("zlib", ["MIT"])
    team.link("app", "compiled_in", "zlib")
    expect file_in(team.dev.get(app_file))
      == "Third-party notices for app\n\n== License texts ==\n\n* shell (MIT)\n* zlib (MIT)\n"
        + "\nPermission is hereby granted...\n"
    expect_first_release_file(team.dev)

    team.borrow("zlib", ["Mystery"])
    expect_conflict(team.dev.get(app_file), "not_acceptable")
    expect_first_release_file(team.dev)
  })
}

test "a release's notices file is refused just as its notices are" {
  with_server(() => {
    team = released_example()
    expect_both_notices_refused(team.dev, "{app_releases}/2.0", 404)
    expect_both_notices_refused(team.dev, "/products/shell/releases/1.0", 404)
    expect_both_notices_refused(team.dev, "/products/nope/releases/%201.0", 404)
    expect_both_notices_refused(team.dev, "{app_releases}/%201.0", 400)
    expect_both_notices_refused(anonymous(), "{app_releases}/1.0", 401)
  })
}

test "a release from an older build has a notices file, which outlasts its license and product" {
  with_prepared_server([old_release], () => {
    team = approved_example()
    expect_first_release_file(team.dev)

    expect team.counsel.delete("/licenses/MIT").status() == 204
    team.borrow("app", [])
    expect_first_release_file(team.dev)
  })
}
