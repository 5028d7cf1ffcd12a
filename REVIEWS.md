# Reviews

## 2027-01-08, at 0d22cda
One bug, which loses no data. No verdict, notice or notices file was wrong.

### Bug: a large product can't be released while an unrelated one is being released
- **Input.** On a new database, enter the largest product, by `enter_rules` and `enter_product` in test/largest.py. Add `tiny`, which is our own and has no parts. Approve both under `out0`. One caller sends `PUT /products/tiny/releases/N` with a new label every two seconds. Meanwhile, another sends `PUT /products/app/releases/1`. Each body is `{"outgoing":"out0"}`.
- **Right answer.** 200, in a few seconds. `app` is within the limits, its approval is current, and nothing that it uses changes. NOTES.md gives no refusal that applies, and README.md says that releasing it takes two to five seconds. By itself, it took 2.5.
- **What it did.** 503 `it can't be done now` after 25 to 30 seconds, with no release saved. That happened in all five tries, with `tiny` or other small products released every 0.2 to 2 seconds. Their releases all got 200, and so did `app`'s once they stopped. A product whose release takes 0.6 seconds by itself was only slowed, to under three.

### For the owner to decide
Each of these was seen, and none is counted as a bug.
1. **A version that's sent in an approval's body is ignored.** Counsel reads version V, and a part is then added. `PUT …/approval?version=V` gets 409. But with the body `{"version":"V"}`, or with `?Version=V`, it gets 200 and approves the part that counsel never saw, which can then be released. Other routes refuse an unknown field in a body. Should this one?
2. **An import can turn another team's component from our own into a borrowed one.** `web` contains our `core`, which contains GPL code. Another team's import lists `core` as borrowed, MIT, with no parts, and gets 204 without `overwrite`. `web` becomes acceptable under Proprietary, and `core`'s own reports get 404. README.md warns that the parts are replaced, but not the origin.
3. **A release can be saved after its approval's withdrawal has been answered.** Counsel withdraws while a release is under way, gets 204, and lists the releases without seeing it. It then gets 200, and can never be removed. The window is as long as the release takes. test/races.py expects this, but NOTES.md doesn't mention it.
4. **The accepted limit on two notices that trade places is wider than NOTES.md says.** An earlier component need only require one of the texts, not both. `a` and `x` have different licenses with the text A, and `x` has its own notice B. Make B the text of `x`'s license, and A its notice. The approval stays `current` and allows a release, whose file has no `Copyright notices` section, where the last had one. The same texts are still given.
5. **A build tool with an unknown license never blocks,** even if counsel has a duty that crosses `build_only`, as for a code generator. The summary lists it, but the product can be approved, and the file has nothing for it.
6. **A developer alone can clear an objection** by marking the component as our own. The summary's `own` shows it, and an earlier approval turns `changed`.

### What was tried
- **Answers.** 500 random products of up to 21 components, against a model written for this review: objections, standing, changes, and each byte of the notices file. Their 410 releases' files read the same after a kill, a dump and a restore.
- **An upgrade.** A release made by the build at f76f062 has the right file, even once its license is removed and its product is marked as borrowed. Eleven other replies were the same in both builds.
- **Odd text.** Names and labels such as `notices.txt`, `null` and `a/../b`. Notices with CRLF, a BOM, control characters, SQL array syntax or the file's own headings. Malformed bodies, queries and cursors.
- **Callers.** No token, a false one and the wrong role. Imports, approvals, releases and reads racing on two servers, one of which was killed four times: all 1,294 answered releases were kept, and no file was a mix of two states.
- **Size.** The largest product's files, six at once, 32 MB of notices that need escaping, and a full policy. Also 24 overlapping imports at once, of 3,000 components each. In one run of three, three of those got 503 after about 27 seconds. Up to 16 at once all succeeded.
