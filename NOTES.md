# Notes

## Open questions for the owner
None.

## Rules that must always hold
1. A duty reaches the product exactly when some chain leads to its component, and counsel lets that duty cross every link of the chain.
2. An outgoing license is never called acceptable if it would leave us with a duty that our policy doesn't accept under it. One that has no obstacle is never refused.
3. An unknown license on a shipped component blocks approval.
4. Every objection shows a real chain from the product to the component, for each license that the component is offered under.
5. Each required notice appears exactly once, with its text unchanged, and no other notice appears. That goes for a notices file too, across both of its sections. There's no file for the product now while it has an objection under that license.
6. Only counsel changes terms and policy, or approves. Only developers change what contains what, or make a release.
7. An approval is never shown as current once what it approved has changed. One that names a version covers exactly what was there when that version was read.
8. A release holds exactly what a current approval covered, even when other writes run at once. It and its notices file then read the same forever, byte for byte, whatever is edited or removed later.
9. Changes list exactly the components whose use differs, so a `changed` approval never shows an empty list.
10. Without `overwrite`, an import never takes from a borrowed component unless it lists all of that component's users, and never turns a component of our own into a borrowed one. That holds even when other writes run at once.
11. An import that leaves out a borrowed component's notice never changes that notice, even when other writes run at once.
12. Following `next` gives every item of an unchanged list once, whether or not the client escapes it.
13. Any name that's accepted can be used in every route.
14. A write that saves many rows takes their locks in order of name, or locks their parent first, so that two such writes don't deadlock.
15. Writes that have nothing to do with a product never make its release start again, however large it is.

## Other rules
### Names and accounts
- Names have 1 to 200 printable ASCII characters, and are compared exactly, so "mit" is unknown if counsel entered "MIT". Expressions aren't parsed: counsel enters "MIT AND BSD-3-Clause" as a license of its own.
- One server is one startup, so everyone with an account can read all but the accounts. Approvals and accounts aren't listed.

### Judging a product
- A borrowed component with no licenses has an unknown one. A known license doesn't excuse an unknown one beside it, so a shipped "MIT or Mystery" blocks.
- An unknown license on a component that isn't shipped is listed and doesn't block, even if counsel has a duty that crosses `build_only`. It's never a way around the duties of a known license beside it.
- Our own components have no duties, and other components' duties pass through them. A developer alone may mark a component as our own. So a summary's `own` lists those that the product contains by any chain, each once, in order of name, without the product itself.
- A component is taken under the first of its licenses whose arriving duties are all accepted. That's decided for each outgoing license, so the notices can differ between them.
- Components may contain each other in a cycle, and one pair may have several kinds of link. One shortest chain is shown for each duty.
- A report uses the rules as they are now, unless it's a release's. Pages of one list are separate reports, so a change can fall between them.

### Notices
- When a duty with `needs_notice` reaches the product from a component, two notices are required: that of the license it's taken under, and its own, if it has one. Two notices are the same only if every byte is. They're listed by the name of the first component that needs them.
- A notices file gives the product's name and the label as they were saved, however the path spelled them. Nothing in a text is trimmed or escaped, so one that ends with a line feed still gets another.

### Releases and changes
- A release is decided by the first of these that applies: 404 for no such product of our own or outgoing license; a label that's taken; 422 for a product that's too large; 409 `not_acceptable`; 409 `not_approved`.
- A label that's taken gets 200 with that release, untouched, if its outgoing license is the same and its version is the present one, even if the approval has gone. Otherwise it gets 409 `release_exists`. A product that has an objection, or is too large, has no present version.
- Any component's releases can be listed, so a borrowed one that has none gives an empty list. An empty `?to=` is an unknown label.
- Comparing a release or an approval with the product now works while there are objections. It gets 404 if the product is borrowed or the outgoing license is gone, and 422 if the product is too large.
- An approval that was saved by a build from before releases has no record of its uses. While it's `current`, it allows a release and has no changes. Otherwise its changes get 409 `not_recorded`, unless they get 404 or 422 as above.

### Removing things
- Removing a license makes it unknown. A component's own links go with it, including one to itself, even in a database restored from a dump.
- A removal gets 409 if it's of a duty that a license or the policy names, of an outgoing license that has an approval, or of a component that's approved, that has a release or that another contains.

### Known limits
- A notice may have 100,000 bytes and no NUL, a license 32 duties, a component 8 licenses, and the policy 50 outgoing licenses that accept 1,000 duties each. An import may be 20 MB, and any other body 1 MB.
- A product may have 20,000 components, 200,000 links and 32 MB of notices. A larger one gets 422, and no verdict. One within those limits can still run out of memory if it has tens of thousands of different licenses, and then gets 507 or 500.
- A server that's overloaded may answer 503, as with two dozen large imports that overlap, or eight releases of the largest product at once.
- Following `next` through all of `GET /parts` takes at most about three times as long as reading the same links by `?container=`.
- Setting an outgoing license can deadlock with removing it, which costs a second and gives no error.
- A write that's under way may finish after its account is removed or its token replaced, and a release after its approval is withdrawn or its product edited. Such a release holds what was approved when it read the product.
- An approval doesn't cover which of a component's two notices is the license's. If the two trade places while a component earlier by name requires either of them, the version may stay the same. The approval is then `current` and allows a release, though its changes list that component, and a text may move to the other section of the notices file. The owner accepts this, since the same texts are owed either way.
