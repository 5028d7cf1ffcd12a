// Counsel enters each incoming license's terms. A license that isn't entered is unknown.
import error
import json { Json }
import sql { Row }
import server/db { Page, Tx }
import server/http { SignedIn, WithSlashes }
import server/owned
import server/verbs { Verbs }
import ./access { Counsel }
import ./duties
import ./names { Name }
import ./notices { NoticeText }

pub fn add_routes(edit router: http.Router<Text>) {
  router.read("GET /licenses", list_licenses)
  router.read("GET /licenses/:name*", show_license)
  router.change("PUT /licenses/:name*", set_license)
  router.change("DELETE /licenses/:name*", remove_license)
}

pub data LicenseRow is Json, Row { name: Text, duties: List<Text>, notice: Text }

pub fn rows() -> sql.Rows<LicenseRow> {
  """
    select name, notice,
      array(select duty from {access.license_duties()} where license = license.name order by duty) as duties
    from {access.licenses()}
    """
}

fn list_licenses(_: SignedIn<Text>, paging: owned.Wanted<100>) -> Page<LicenseRow> {
  db.page<LicenseRow>(rows(), "name", paging.page())
}

fn show_license(_: SignedIn<Text>, name: WithSlashes) -> LicenseRow {
  error.found(
    db.one<LicenseRow>("select * from {rows()} found where name = {names.from_path(name)}")
  )
}

type DutyNames = List<Name>
  where it.size <= 32 and names.are_distinct(it), "must name up to 32 duties, each once"

// Every license has a notice, so one can't be missing when counsel later says that it's needed.
data Terms is Json { duties: DutyNames, notice: NoticeText }
data LicenseDuty is Row { license: Text, duty: Text }

fn set_license(counsel: Counsel, edit tx: Tx, name: WithSlashes, terms: Terms) -> LicenseRow {
  // The duties that are sent to the database are exactly those that counsel entered.
  claim if succeeds {
    any Tx.insert_all<access.LicenseDuties, sql.Everyone, LicenseDuty>(_, _, saved, _) returned _ {
      saved.map(each => each.duty) == terms.duties
        and every each in saved { each.license == names.from_path(name) }
    }
  }

  license = names.from_path(name)
  duties.check_all_exist(edit tx, "duties", terms.duties)
  tx.execute("""
    insert into {access.edit_licenses(counsel)} (name, notice) values ({license}, {terms.notice})
    on conflict (name) do update set notice = excluded.notice
    """)

  links = access.edit_license_duties(counsel)
  tx.execute("delete from {links} where license = {license}")
  _ = tx.insert_all(links, terms.duties.map(duty => LicenseDuty { license, duty }))
  LicenseRow { name: license, duties: terms.duties.sorted(), notice: terms.notice }
}

// Components may still name it, and it's then unknown.
fn remove_license(counsel: Counsel, edit tx: Tx, name: WithSlashes) {
  tx.must_change("delete from {access.edit_licenses(counsel)} where name = {names.from_path(name)}")
}
