// Counsel names each duty, and says which kinds of link it crosses.
import error
import json { Json }
import server/db { Page, Tx }
import server/http { SignedIn, WithSlashes }
import server/owned
import server/verbs { Verbs }
import ./access { Counsel }
import ./chains { Crossing }
import ./names { Name }
import ./rulings { Duty }

pub fn add_routes(edit router: http.Router<Text>) {
  router.read("GET /duties", list_duties)
  router.read("GET /duties/:name*", show_duty)
  router.change("PUT /duties/:name*", set_duty)
  router.change("DELETE /duties/:name*", remove_duty)
}

fn list_duties(_: SignedIn<Text>, paging: owned.Wanted<100>) -> Page<Duty> {
  db.page<Duty>(access.duties(), "name", paging.page())
}

fn show_duty(_: SignedIn<Text>, name: WithSlashes) -> Duty {
  error.found(db.one<Duty>("select * from {access.duties()} where name = {names.from_path(name)}"))
}

data DutyRules is Json { crosses: Crossing, needs_notice: Bool }

fn set_duty(counsel: Counsel, edit tx: Tx, name: WithSlashes, rules: DutyRules) -> Duty {
  duty = Duty {
    name: names.from_path(name),
    crosses: rules.crosses,
    needs_notice: rules.needs_notice,
  }

  _ = tx.insert_all(access.edit_duties(counsel), [duty], on_conflict: """
    (name) do update set
      compiled_in = excluded.compiled_in,
      run_separately = excluded.run_separately,
      build_only = excluded.build_only,
      needs_notice = excluded.needs_notice
    """)
  duty
}

// The database refuses this while anything names the duty.
fn remove_duty(counsel: Counsel, edit tx: Tx, name: WithSlashes) {
  tx.must_change("delete from {access.edit_duties(counsel)} where name = {names.from_path(name)}")
}

// Fails with 422, and says which item of the request's `field` isn't a duty.
pub fn check_all_exist(edit tx: Tx, field: Str, wanted: [Name]) {
  found = Set.of(tx.all<Text>("select name from {access.duties()} where name = any({wanted})"))
  if wanted.find_where(name => not found.has(name)) is some(index) {
    fail error.with_field(
      error.new(422, "there's no such duty", code: "no_such_duty"),
      "{field}[{index}]",
    )
  }
}
