// Helpers for the tests that run the real server beside an empty database.
import codec
import json { Json }
import keys { FakeKeys }
import server/scenarios { Reply, TestClient, as_user }
import ./model
import ./model_writes { Entry }

const admin_token: Str = "the admin's token for tests"

// The test database accepts any client, so its password is empty.
pub fn fake_keys() -> FakeKeys {
  FakeKeys.with_keys([("DATABASE_URL", "".bytes), ("ADMIN_TOKEN", admin_token.bytes)])
}

fn with_token(name: Str, token: Str) -> TestClient {
  as_user(name).with_header("authorization", "Bearer {token}")
}

pub fn admin() -> TestClient { with_token("admin", admin_token) }

pub fn add_account(name: Str, role: Str) -> TestClient {
  with_token(
    name,
    admin().put("/accounts/{in_path(name)}", "\{\"role\":\"{role}\"}").text_at("token"),
  )
}

// Writes a name for a path, as README.md says to. It only uses hex where that's needed.
pub fn in_path(name: Str) -> Text {
  needs_hex = name.split('/').has("") or name.split_in(separators).any(each => each is "." | "..")
  if needs_hex { "%20hex:{codec.hex(name)}" } else { name.percent_encode() }
}

const separators = ascii_set("/\\;")

// Its methods take each name as it's spelled, and escape it themselves.
pub data Team { counsel: TestClient, dev: TestClient }

pub fn new_team() -> Team {
  Team { counsel: add_account("cy", "counsel"), dev: add_account("ann", "developer") }
}

pub fn duty_body(links: [Str], needs_notice: Bool = false) -> Text {
  crosses = json.object()
    .put("compiled_in", links.has("compiled_in"))
    .put("run_separately", links.has("run_separately"))
    .put("build_only", links.has("build_only"))
  json.object().object("crosses", crosses).put("needs_notice", needs_notice).finish()
}

pub fn Team.set_duty(self, name: Str, links: [Str], needs_notice: Bool = false) {
  body = duty_body(links, needs_notice)
  expect @counsel.put("/duties/{in_path(name)}", body).status() == 200
}

pub fn Team.set_license(self, name: Str, duties: List<Text>, notice: Str) {
  body = json.object().put("duties", duties).put("notice", notice).finish()
  expect @counsel.put("/licenses/{in_path(name)}", body).status() == 200
}

pub fn Team.set_outgoing(self, name: Str, accepts: List<Text>) {
  expect @counsel.put("/policy/{in_path(name)}", json.object().put("accepts", accepts).finish())
      .status()
    == 200
}

pub fn Team.borrow(self, name: Str, licenses: List<Text>, notice: Str? = none) {
  var body = json.object().put("origin", "borrowed").put("licenses", licenses)
  if notice is some(text) { body = body.put("notice", text) }
  expect @dev.put("/components/{in_path(name)}", body.finish()).status() == 200
}

pub fn Team.own(self, name: Str) {
  expect @dev.put("/components/{in_path(name)}", `{"origin":"own"}`).status() == 200
}

fn path_of_link(container: Str, link: Str, component: Str) -> Text {
  "/components/{in_path(container)}/parts/{in_path(component)}/{link}"
}

pub fn Team.link(self, container: Str, link: Str, component: Str) {
  expect @dev.put(path_of_link(container, link, component), "").status() == 204
}

pub fn Team.unlink(self, container: Str, link: Str, component: Str) {
  expect @dev.delete(path_of_link(container, link, component)).status() == 204
}

pub fn Team.acceptable(self) -> Text { @dev.get("/products/app").json_at("acceptable") }

pub fn Team.standing(self) -> Text { @dev.get(app_approval).text_at("standing") }

pub fn Team.approve(self, outgoing: Str) {
  reply = @counsel.put("/products/app/under/{in_path(outgoing)}/approval", "")
  expect reply.status() == 200 and reply.text_at("standing") == "current"
}

pub fn release_body(outgoing: Str) -> Text { json.object().put("outgoing", outgoing).finish() }

pub fn Team.release(self, label: Str, outgoing: Str = "GPL-3.0") -> Reply {
  @dev.put("/products/app/releases/{in_path(label)}", release_body(outgoing))
}

// ## Imports

// An entry of an import, whose parts are all compiled in.
pub fn ours(name: Str, inside: [Str]) -> Entry {
  parts = inside.map(component => model.Part { component, link: "compiled_in" })
  Entry { name, origin: "own", licenses: [], notice: none, parts }
}

pub fn borrowed(name: Str, licenses: List<Text>, inside: [Str] = []) -> Entry {
  Entry { ..ours(name, inside), origin: "borrowed", licenses }
}

data Import is Json { components: List<Entry>, overwrite: Bool? }

// The body leaves out `overwrite` unless it's given.
pub fn Team.send_import(self, components: List<Entry>, overwrite: Bool? = none) -> Reply {
  @dev.post("/imports", json.encode(Import { components, overwrite }))
}

// ## README.md's example
// Each of these goes on from the one before.

pub const app_under_gpl: Str = "/products/app/under/GPL-3.0"
pub const app_approval: Str = "/products/app/under/GPL-3.0/approval"
pub const app_releases: Str = "/products/app/releases"

// Sets up counsel's rules, and the product "app", which has no parts yet.
pub fn startup() -> Team {
  team = new_team()
  team.set_duty("credit", ["compiled_in", "run_separately"], needs_notice: true)
  team.set_duty("share", ["compiled_in"])
  team.set_license("MIT", ["credit"], "Permission is hereby granted...")
  team.set_license("GPL-3.0", ["credit", "share"], "GNU GENERAL PUBLIC LICENSE...")
  team.set_outgoing("Proprietary", ["credit"])
  team.set_outgoing("GPL-3.0", ["credit", "share"])
  team.own("app")
  team
}

pub fn example() -> Team {
  team = startup()
  team.borrow("shell", ["MIT", "GPL-3.0"], "(c) Bo")
  team.borrow("readline", ["GPL-3.0"])
  team.link("app", "compiled_in", "shell")
  team.link("shell", "compiled_in", "readline")
  team
}

pub fn approved_example() -> Team {
  team = example()
  team.approve("GPL-3.0")
  team
}

// ## Replies

pub fn expect_conflict(reply: Reply, code: Str) {
  expect reply.status() == 409 and reply.text_at("code") == code
}

pub fn expect_clash(reply: Reply, index: Size, component: Str, user: Str) {
  expect reply.status() == 409 and reply.text_at("code") == "shared_component"
  expect reply.text_at("field") == "components[{index}]"
  expect reply.text_at("error").contains("take from {component}, which {user} also uses")
}

pub fn expect_own_component(reply: Reply, index: Size, component: Str) {
  expect_conflict(reply, "own_component")
  expect reply.text_at("field") == "components[{index}]"
  expect reply.text_at("error").contains("make {component} borrowed")
}
