# Reviews

## 2027-01-08, at 0d22cda
One bug, which loses no data. No verdict, notice or notices file was wrong.

### Bug: a large product can't be released while an unrelated one is being released
- **Input.** On a new database, enter the largest product, by `enter_rules` and `enter_product` in test/largest.py. Add `tiny`, which is our own and has no parts. Approve both under `out0`. One caller sends `PUT /products/tiny/releases/N` with a new label every two seconds. Meanwhile, another sends `PUT /products/app/releases/1`. Each body is `{"outgoing":"out0"}`.
- **Right answer.** 200, in a few seconds. `app` is within the limits, its approval is current, and nothing that it uses changes. NOTES.md gives no refusal that applies, and README.md says that releasing it takes two to five seconds. By itself, it took 2.5.
- **What it did.** 503 `it can't be done now` after 25 to 30 seconds, with no release saved. That happened in all five tries, with `tiny` or other small products released every 0.2 to 2 seconds. Their releases all got 200, and so did `app`'s once they stopped. A product whose release takes 0.6 seconds by itself was only slowed, to under three.

### For the owner to decide
Each of these was seen, and none is counted as a bug.
1. **A version that's sent in an approval's body is ignored.** Counsel reads version V, and a part is then added. `PUT …/approval?version=V` gets 409. But with the body `{"version":"V"}`, or with `?Version=V`, it gets 200 and approves the part that counsel never saw, which can then be released. Other routes refuse an unknown field in a body. Should this one?
2. **An import can turn another team's component from our own into a borrowed one.** `web` contains our `core`, which contains GPL code. Another team's import lists `core` as borrowed, MIT, with no parts, and gets 204 without `overwrite`. `web` becomes acceptable under Proprietary, and `core`'s own reports get 404. README.md warns that the parts are replaced, but not the origin.
3. **A release can be saved after its approval's withdrawal has been answered.** Counsel withdraws while a release is under way, gets 204, and lists the releases without seeing it. It then gets 200, and can never be removed. The window is as long as the release takes. test/races.py expects this, but NOTES.md doesn't mention it.
4. **The accepted limit on two notices that trade places is wider than NOTES.md says.** An earlier component need only require one of the texts, not both. `a` and `x` have different licenses with the text A, and `x` has its own notice B. Make B the text of `x`'s license, and A its notice. The approval stays `current` and allows a release, whose file has no `Copyright notices` section, where the last had one. The same texts are still given.
5. **A build tool with an unknown license never blocks,** even if counsel has a duty that crosses `build_only`, as for a code generator. The summary lists it, but the product can be approved, and the file has nothing for it.
6. **A developer alone can clear an objection** by marking the component as our own. The summary's `own` shows it, and an earlier approval turns `changed`.

### What was tried
- **Answers.** 500 random products of up to 21 components, against a model written for this review: objections, standing, changes, and each byte of the notices file. Their 410 releases' files read the same after a kill, a dump and a restore.
- **An upgrade.** A release made by the build at f76f062 has the right file, even once its license is removed and its product is marked as borrowed. Eleven other replies were the same in both builds.
- **Odd text.** Names and labels such as `notices.txt`, `null` and `a/../b`. Notices with CRLF, a BOM, control characters, SQL array syntax or the file's own headings. Malformed bodies, queries and cursors.
- **Callers.** No token, a false one and the wrong role. Imports, approvals, releases and reads racing on two servers, one of which was killed four times: all 1,294 answered releases were kept, and no file was a mix of two states.
- **Size.** The largest product's files, six at once, 32 MB of notices that need escaping, and a full policy. Also 24 overlapping imports at once, of 3,000 components each. In one run of three, three of those got 503 after about 27 seconds. Up to 16 at once all succeeded.

## 2027-01-08, at d1a865a
A second review of the same code, which looked where the first didn't. One small bug, which is only slowness. No answer was wrong, and no data was lost. The first review's bug is still there: 503 after 26 seconds.

### Bug: listing all the links takes minutes once there are many products
- **Input.** On a new database, import 10,000 borrowed libraries. Then import 400 products that each contain 2,500 of them, as flat lock files would give. Run `vacuum analyze`. Read `GET /parts` to its end, by following `next`.
- **Right answer.** The 1,000,000 links in several seconds. Each product is well within the limits, and nothing limits how many there are. Reading the same links with `GET /parts?container=` for each product takes 6 seconds in all.
- **What it did.** It took 117 seconds, though it gave the right number of links. The first page took 0.01 seconds, and later ones about 0.11. The time grows faster than the list: with 100 products it was 12 seconds, against 1. So only a large installation would mind.

### For the owner to decide
Each of these was seen, and none is counted as a bug.
1. **The last page's version approves a part that no page showed.** Counsel reads the first page of findings. A developer adds `aaa`, which sorts before it, and counsel reads the second and last page. Approving with the first page's version gets 409, but with the second's it gets 200. README.md says just "`?version=` from the findings". Should it say to send the first page's?
2. **An import that leaves out `notice` erases the one that's saved.** In README.md's example, import `app` and `shell` as they are, but with no `notice`, as a lock file would have none. It gets 204, and the notices file loses "(c) Bo". The approval does turn `changed`. `parts` has to be given, even if it's empty. Should `notice`?
3. **A write that's under way is saved after its account's removal has been answered.** The admin removes a developer 1.5 seconds into their large import, and gets 204. The import is saved three seconds later. A token that's replaced while its request's body is arriving also worked 0.2 seconds later, but not three seconds later.
4. **Setting an outgoing license can deadlock with removing it,** though rule 10 in NOTES.md is meant to prevent deadlocks. One caller repeats `PUT /policy/o` with two duties, and another `DELETE /policy/o`. They deadlocked eight times in eight seconds. Each time cost a second, and no request got a server error.
5. **A product can be within every stated limit and still get no verdict.** Give each component of the largest product two licenses of its own, each with 32 duties whose names have 200 characters. Its reports get 507, and approving or releasing it 500, for lack of memory. With one license each, they all work. No real user would have 40,000 licenses, and they were entered by SQL.

### What was tried
- **Imports.** 4,500 random ones into worlds of 16 components with odd names, against a model of shared components written for this review. All 1,098 refusals matched, with their entry and user, and so did what was saved. Also misspelled and repeated fields, and bad Unicode.
- **Stale statistics.** Imports and reports of 20,000 components, just after Postgres had analyzed small tables and kept their plans, with and without `overwrite`. None took over nine seconds.
- **Callers at once.** 84,000 random calls by 16 callers on two servers, with every kind of write and removal but the accounts'. None got a server error. Large imports and approvals all succeeded beside other teams' writes, though some took up to 12 seconds. So did eight approvals of the largest product at once, and four releases.
- **An import that's interrupted.** A body cut short, a lost database connection and a kill each saved nothing. A plain stop let it finish. An upload that took 70 seconds was answered.
- **Older builds.** Those at 481c69a and 76c2c57 took turns with this one on a database, approving and editing. Standings, changes and a release's file were as NOTES.md says.
- **Accounts and pages.** Odd and longest account names, an account named `admin`, and old tokens. Cursors passed between two servers, 250 releases in order, and pages of 100 of the longest notices. README.md's example, as it's written.
