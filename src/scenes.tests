// Helpers for the scenes, which are the tests that run the real server beside an empty database, on
// a simulated network and clock. Each subject has a file of them in scenes/.
import codec
import json { Json }
import keys { FakeKeys }
import sql
import server/db { Schema }
import server/scenarios { Reply, TestClient, as_user }
import server/test_db
import ./database
import ./main
import ./model
import ./model_writes { Entry }

// ## The server

pub fn with_server(scene: fn()) { with_prepared_server([], scene) }

// `statements` run on the empty tables, before the server starts.
pub fn with_prepared_server(statements: [Sql], scene: fn()) {
  test_db.run(main.main, database.Migrations.steps, inserts: statements, scene)
}

// Postgres enforces a table's foreign keys in the order that they were made, and a dump makes them
// in order of name.
pub const restore_foreign_keys: Sql = """
  do $$ declare key record; begin
    for key in
      select conrelid::regclass as owner, conname, pg_get_constraintdef(oid) as rule
      from pg_constraint where contype = 'f' order by conname
    loop
      execute format('alter table %s drop constraint %I', key.owner, key.conname);
      execute format('alter table %s add constraint %I %s', key.owner, key.conname, key.rule);
    end loop;
  end $$
  """

const admin_token: Str = "the admin's token for tests"

// The test database accepts any client, so its password is empty.
pub fn fake_keys() -> FakeKeys {
  FakeKeys.with_keys([("DATABASE_URL", "".bytes), ("ADMIN_TOKEN", admin_token.bytes)])
}

// ## Callers, and what they send

fn with_token(name: Str, token: Str) -> TestClient {
  as_user(name).with_header("authorization", "Bearer {token}")
}

pub fn admin() -> TestClient { with_token("admin", admin_token) }

pub fn add_account(name: Str, role: Str) -> TestClient {
  with_token(
    name,
    admin().put("/accounts/{in_path(name)}", "\{\"role\":\"{role}\"}").text_at("token"),
  )
}

// Writes a name for a path, as README.md says to. It only uses hex where that's needed.
pub fn in_path(name: Str) -> Text {
  needs_hex = name.split('/').has("") or name.split_in(separators).any(each => each is "." | "..")
  if needs_hex { "%20hex:{codec.hex(name)}" } else { name.percent_encode() }
}

const separators = ascii_set("/\\;")

// Its methods take each name as it's spelled, and escape it themselves.
pub data Team { counsel: TestClient, dev: TestClient }

pub fn new_team() -> Team {
  Team { counsel: add_account("cy", "counsel"), dev: add_account("ann", "developer") }
}

pub fn duty_body(links: [Str], needs_notice: Bool = false) -> Text {
  crosses = json.object()
    .put("compiled_in", links.has("compiled_in"))
    .put("run_separately", links.has("run_separately"))
    .put("build_only", links.has("build_only"))
  json.object().object("crosses", crosses).put("needs_notice", needs_notice).finish()
}

pub fn Team.set_duty(self, name: Str, links: [Str], needs_notice: Bool = false) {
  body = duty_body(links, needs_notice)
  expect @counsel.put("/duties/{in_path(name)}", body).status() == 200
}

pub fn Team.set_license(self, name: Str, duties: List<Text>, notice: Str) {
  body = json.object().put("duties", duties).put("notice", notice).finish()
  expect @counsel.put("/licenses/{in_path(name)}", body).status() == 200
}

pub fn Team.set_outgoing(self, name: Str, accepts: List<Text>) {
  expect @counsel.put("/policy/{in_path(name)}", json.object().put("accepts", accepts).finish())
      .status()
    == 200
}

pub fn Team.borrow(self, name: Str, licenses: List<Text>, notice: Str? = none) {
  var body = json.object().put("origin", "borrowed").put("licenses", licenses)
  if notice is some(text) { body = body.put("notice", text) }
  expect @dev.put("/components/{in_path(name)}", body.finish()).status() == 200
}

pub fn Team.own(self, name: Str) {
  expect @dev.put("/components/{in_path(name)}", `{"origin":"own"}`).status() == 200
}

fn path_of_link(container: Str, link: Str, component: Str) -> Text {
  "/components/{in_path(container)}/parts/{in_path(component)}/{link}"
}

pub fn Team.link(self, container: Str, link: Str, component: Str) {
  expect @dev.put(path_of_link(container, link, component), "").status() == 204
}

pub fn Team.unlink(self, container: Str, link: Str, component: Str) {
  expect @dev.delete(path_of_link(container, link, component)).status() == 204
}

pub fn Team.acceptable(self) -> Text { @dev.get("/products/app").json_at("acceptable") }

pub fn Team.standing(self) -> Text { @dev.get(app_approval).text_at("standing") }

pub fn Team.approve(self, outgoing: Str) {
  reply = @counsel.put("/products/app/under/{in_path(outgoing)}/approval", "")
  expect reply.status() == 200 and reply.text_at("standing") == "current"
}

pub fn release_body(outgoing: Str) -> Text { json.object().put("outgoing", outgoing).finish() }

pub fn Team.release(self, label: Str, outgoing: Str = "GPL-3.0") -> Reply {
  @dev.put("/products/app/releases/{in_path(label)}", release_body(outgoing))
}

// ## Imports

// An entry of an import, whose parts are all compiled in.
pub fn ours(name: Str, inside: [Str]) -> Entry {
  parts = inside.map(component => model.Part { component, link: "compiled_in" })
  Entry { name, origin: "own", licenses: [], notice: none, parts }
}

pub fn borrowed(name: Str, licenses: List<Text>, inside: [Str] = []) -> Entry {
  Entry { ..ours(name, inside), origin: "borrowed", licenses }
}

data Import is Json { components: List<Entry>, overwrite: Bool? }

// The body leaves out `overwrite` unless it's given.
pub fn Team.send_import(self, components: List<Entry>, overwrite: Bool? = none) -> Reply {
  @dev.post("/imports", json.encode(Import { components, overwrite }))
}

// ## README.md's example

pub const app_under_gpl: Str = "/products/app/under/GPL-3.0"
pub const app_approval: Str = "/products/app/under/GPL-3.0/approval"
pub const approval_changes: Str = "/products/app/under/GPL-3.0/approval/changes"
pub const app_file: Str = "/products/app/under/GPL-3.0/notices.txt"
pub const app_releases: Str = "/products/app/releases"

// Sets up counsel's rules, and the product "app", which has no parts yet.
pub fn startup() -> Team {
  team = new_team()
  team.set_duty("credit", ["compiled_in", "run_separately"], needs_notice: true)
  team.set_duty("share", ["compiled_in"])
  team.set_license("MIT", ["credit"], "Permission is hereby granted...")
  team.set_license("GPL-3.0", ["credit", "share"], "GNU GENERAL PUBLIC LICENSE...")
  team.set_outgoing("Proprietary", ["credit"])
  team.set_outgoing("GPL-3.0", ["credit", "share"])
  team.own("app")
  team
}

pub fn example() -> Team {
  team = startup()
  team.borrow("shell", ["MIT", "GPL-3.0"], "(c) Bo")
  team.borrow("readline", ["GPL-3.0"])
  team.link("app", "compiled_in", "shell")
  team.link("shell", "compiled_in", "readline")
  team
}

pub fn approved_example() -> Team {
  team = example()
  team.approve("GPL-3.0")
  team
}

pub fn released_example() -> Team {
  team = approved_example()
  expect team.release("1.0").status() == 200
  team
}

// Drops readline from README.md's example, rewords shell's notice, and adds zlib.
pub fn upgrade(team: Team) {
  team.unlink("shell", "compiled_in", "readline")
  team.borrow("shell", ["MIT", "GPL-3.0"], "(c) Bo 2027")
  team.borrow("zlib", ["MIT"])
  team.link("app", "compiled_in", "zlib")
}

// The uses in README.md's example.
pub const readline_use: Str = `{"ruling":"usable","is_shipped":true,"license":"GPL-3.0","duties":["credit","share"],"notices":["GNU GENERAL PUBLIC LICENSE..."]}`
pub const shell_use: Str = `{"ruling":"usable","is_shipped":true,"license":"MIT","duties":["credit"],"notices":["Permission is hereby granted...","(c) Bo"]}`

// All but the first line of the file for README.md's example.
pub const example_sections: Str = """

  == Copyright notices ==

  * shell (MIT)

  (c) Bo

  == License texts ==

  * readline (GPL-3.0)

  GNU GENERAL PUBLIC LICENSE...

  * shell (MIT)

  Permission is hereby granted...

  """

// ## Replies

// Follows `next` to the end of a list, and returns one field of each item.
pub fn read_pages(
  client: TestClient,
  path: Str,
  field: Str,
  escapes_query: Bool = false,
) -> List<Text> {
  var found = List<Text>(), after: Text = ""
  loop {
    page = client.get("{path}limit=1&after={after}")
    expect page.int_at("items.size") == 1 and not found.has(page.text_at("items.0.{field}"))
    found.push(page.text_at("items.0.{field}"))
    next = json.parse(page.body).at("next").opt_text() else return found
    after = if escapes_query { next.percent_encode() } else { next }
  }
}

pub fn file_in(reply: Reply) -> Text {
  expect reply.status() == 200 and reply.header("content-type") == "text/plain; charset=utf-8"
  reply.body
}

pub fn expect_not_found(reply: Reply, message: Str) {
  expect reply.status() == 404 and reply.text_at("error") == message
}

pub fn expect_bad_field(reply: Reply, field: Str) {
  expect reply.status() == 400 and reply.text_at("field") == field
}

pub fn expect_conflict(reply: Reply, code: Str) {
  expect reply.status() == 409 and reply.text_at("code") == code
}

pub fn expect_clash(reply: Reply, index: Size, component: Str, user: Str) {
  expect reply.status() == 409 and reply.text_at("code") == "shared_component"
  expect reply.text_at("field") == "components[{index}]"
  expect reply.text_at("error").contains("take from {component}, which {user} also uses")
}

pub fn expect_own_component(reply: Reply, index: Size, component: Str) {
  expect_conflict(reply, "own_component")
  expect reply.text_at("field") == "components[{index}]"
  expect reply.text_at("error").contains("make {component} borrowed")
}
