// The startup's policy: the outgoing licenses that it would consider, and the duties that it will
// take on under each. A duty that isn't listed is refused, including one that's added later.
import error
import json { Json }
import sql { Row }
import server/db { Tx }
import server/http { SignedIn, WithSlashes }
import server/row
import server/verbs { Verbs }
import ./access { Counsel }
import ./duties
import ./names { Name }

pub fn add_routes(edit router: http.Router<Text>) {
  router.query("GET /policy", show_policy)
  router.change("PUT /policy/:name*", set_outgoing)
  router.change("DELETE /policy/:name*", remove_outgoing)
}

// A report tries every one of them on every component.
const max_outgoing = 50

pub data Outgoing is Json, Row { name: Text, accepts: Set<Text> }

fn rows() -> sql.Rows<Outgoing> {
  """
    select name,
      array(select duty from {access.accepted_duties()} where outgoing = outgoing.name order by duty) as accepts
    from {access.outgoing()}
    """
}

pub fn all_outgoing(edit tx: Tx) -> List<Outgoing> {
  tx.all<Outgoing>("select * from {rows()} found order by name")
}

pub fn find_outgoing(edit tx: Tx, name: Name) -> Outgoing {
  tx.one<Outgoing>("select * from {rows()} found where name = {name}")
    else fail error.not_found("the policy has no such outgoing license")
}

data Policy is Json { outgoing: List<Outgoing> }

fn show_policy(_: SignedIn<Text>, edit tx: Tx) -> Policy {
  Policy { outgoing: all_outgoing(edit tx) }
}

type DutyNames = List<Name>
  where it.size <= 1000 and names.are_distinct(it), "must name up to 1,000 duties, each once"

data Acceptance is Json { accepts: DutyNames }
data AcceptedDuty is Row { outgoing: Text, duty: Text }

fn set_outgoing(counsel: Counsel, edit tx: Tx, name: WithSlashes, body: Acceptance) -> Outgoing {
  // The duties that are sent to the database are exactly those that counsel accepted.
  claim if succeeds {
    any Tx.insert_all<access.AcceptedDuties, sql.Everyone, AcceptedDuty>(
      _, _, saved, _,
    ) returned _ {
      saved.map(each => each.duty) == body.accepts.sorted()
        and every each in saved { each.outgoing == names.from_path(name) }
    }
  }

  outgoing = names.from_path(name)
  duties.check_all_exist(edit tx, "accepts", body.accepts)
  others =
    row.required(tx.one<Int>("select count(*) from {access.outgoing()} where name <> {outgoing}"))
  if others >= max_outgoing {
    fail error.conflict("the policy can have {max_outgoing} outgoing licenses", code: "policy_full")
  }

  tx.execute(
    "insert into {access.edit_outgoing(counsel)} (name) values ({outgoing}) on conflict (name) do nothing"
  )

  // Two callers who added the same rows in different orders would deadlock.
  in_order = body.accepts.sorted()
  accepted = access.edit_accepted_duties(counsel)
  tx.execute("delete from {accepted} where outgoing = {outgoing}")
  _ = tx.insert_all(accepted, in_order.map(duty => AcceptedDuty { outgoing, duty }))
  Outgoing { name: outgoing, accepts: Set.of(in_order) }
}

// The database refuses this while a product is approved under it.
fn remove_outgoing(counsel: Counsel, edit tx: Tx, name: WithSlashes) {
  tx.must_change("delete from {access.edit_outgoing(counsel)} where name = {names.from_path(name)}")
}
