# License Duties Tracker

A startup that ships software built on other people's code has to choose a license that it can honor. This service tells it which licenses those are. Developers record what each product contains, and counsel, the startup's lawyer, records what each license demands. The service then says which licenses the product may ship under, what stands in the way of the others, and which notices have to ship with it. It also keeps counsel's approvals and each release as it shipped, and shows what has changed since. It's an HTTP service that keeps its data in Postgres.

These words have a particular meaning here:
- A **component** is a piece of software. It's either our **own**, or **borrowed** from someone else under a license, or under a choice of several. A **product** is any component of our own, with all that it contains.
- A **link** says that one component contains another. Its kind is `compiled_in`, `run_separately` or `build_only`. A **chain** is a series of links from a product to a component. A component is **shipped** if some chain leads to it with no build-only link.
- A **duty** is something that a license demands of those who use the code, such as giving credit or sharing their source. Counsel says which kinds of link each duty crosses. A duty *reaches* a product, or *arrives*, if it can cross every link of some chain.
- An **outgoing license** is one that the startup might ship its own product under, such as a proprietary license or the GPL.
- The **policy** lists the outgoing licenses that the startup would consider, and the duties that it accepts under each. It refuses any other duty.
- An **objection** is a component that rules out an outgoing license. Either each of its known licenses would bring a refused duty, or it's shipped and has an **unknown** license, which is one that counsel hasn't entered. An outgoing license with no objection is **acceptable**.
- A **notice** is a text that has to ship with the product, such as a license's wording or a copyright line.

## Running it
You need Stet, and Postgres 14 or later. This builds the server and starts it on a development database, which it keeps in `data/`. The last line waits until it's ready.

```sh
stet build
export ADMIN_TOKEN=$(openssl rand -hex 16)
kit/bin/with-database tmp/main > server.log 2>&1 &
curl -s --retry 30 --retry-connrefused --retry-delay 1 127.0.0.1:8080/healthz
```

To use a database of your own, run `DATABASE_URL=postgres://localhost/duties tmp/main` instead. The server makes its own tables. `HOST` and `PORT` default to 127.0.0.1 and 8080.

## An example
This takes a product from its lock file to a release. Run it in the same bash shell, on an empty database, with curl 7.82 or later. The comments show the replies that matter.

First the admin gives counsel and a developer a token each.

```sh
api() { curl -sS -X "$2" "127.0.0.1:${PORT:-8080}$3" -H "Authorization: Bearer $1" ${4:+--json "$4"}; echo; }
COUNSEL=$(api $ADMIN_TOKEN PUT /accounts/cy '{"role":"counsel"}' | cut -d'"' -f4)
DEV=$(api $ADMIN_TOKEN PUT /accounts/ann '{"role":"developer"}' | cut -d'"' -f4)
```

Counsel enters two duties, two licenses that demand them, and the policy. The startup will always give credit, but will only share its source if it ships under the GPL.

```sh
api $COUNSEL PUT /duties/credit '{"needs_notice":true,"crosses":{"compiled_in":true,"run_separately":true,"build_only":false}}'
api $COUNSEL PUT /duties/share '{"needs_notice":false,"crosses":{"compiled_in":true,"run_separately":false,"build_only":false}}'
api $COUNSEL PUT /licenses/MIT '{"duties":["credit"],"notice":"Permission is hereby granted..."}'
api $COUNSEL PUT /licenses/GPL-3.0 '{"duties":["credit","share"],"notice":"GNU GENERAL PUBLIC LICENSE..."}'
api $COUNSEL PUT /policy/Proprietary '{"accepts":["credit"]}'
api $COUNSEL PUT /policy/GPL-3.0 '{"accepts":["credit","share"]}'
```

The developer imports the product's lock file, which is its list of dependencies, written as the JSON below. Our `app` has `shell` compiled in, and that has `readline` compiled in.

```sh
api $DEV POST /imports '{"components":[
  {"name":"app","origin":"own","parts":[{"component":"shell","link":"compiled_in"}]},
  {"name":"shell","origin":"borrowed","licenses":["MIT","GPL-3.0"],"notice":"(c) Bo",
   "parts":[{"component":"readline","link":"compiled_in"}]},
  {"name":"readline","origin":"borrowed","licenses":["GPL-3.0"],"parts":[]}]}'
```

The product may ship under the GPL, but not as proprietary software, because `readline`'s duty to share reaches it through `shell`.

```sh
api $DEV GET /products/app
# {"acceptable":["GPL-3.0"],"refused":[{"outgoing":"Proprietary","objections":1}],"unknown":[],"own":[]}
api $DEV GET /products/app/under/Proprietary/objections
# {"items":[{"component":"readline","ruling":"refused_duties",
#   "alternatives":[{"license":"GPL-3.0","is_known":true,"duties":["credit","share"],"refused":["share"]}],
#   "chains":[{"duties":["share"],"links":[{"container":"app","link":"compiled_in","component":"shell"},
#                                          {"container":"shell","link":"compiled_in","component":"readline"}]}]}]}
```

Counsel reads the findings, which say how each borrowed component would be used under the GPL. They then approve the `version` that came with them, so the approval can't cover anything that was added meanwhile.

```sh
FINDINGS=$(api $COUNSEL GET /products/app/under/GPL-3.0/findings); echo "$FINDINGS"
VERSION=$(echo "$FINDINGS" | sed 's/.*"version":"\([^"]*\)".*/\1/')
api $COUNSEL PUT "/products/app/under/GPL-3.0/approval?version=$VERSION"
# {"approved_by":"cy","approved_at":"…","standing":"current"}
```

The developer makes the release, and gets the [notices file](#the-notices-file) to ship with it.

```sh
api $DEV PUT /products/app/releases/1.0 '{"outgoing":"GPL-3.0"}'
# {"label":"1.0","outgoing":"GPL-3.0","version":"…","released_by":"ann","released_at":"…","approved_by":"cy","approved_at":"…"}
api $DEV GET /products/app/releases/1.0/notices.txt
# Third-party notices for app 1.0 …
```

## Routes
Anyone with a token may read. A component's `origin` is `own` or `borrowed`, and LINK is a kind of link.

Percent-encode a name in a path, so that a slash is `%2F`. Some names make a path ambiguous even then, and get 400 with the code `odd_path`: those with `.` or `..` as a step, as in `../shared`, or with a slash at either end or doubled, as in `https://host/lib`. Write such a name as `%20hex:` and then its bytes in hex, so `../a` is `%20hex:2e2e2f61`. That works for any name, in any path.

| Route | Who writes | What it is |
|-|-|-|
| `PUT DELETE /accounts/NAME` | admin | `{role}` is `developer` or `counsel`. Each PUT gives a new token and ends the last |
| `GET PUT DELETE /duties/NAME`, `GET /duties` | counsel | `{crosses, needs_notice}` |
| `GET PUT DELETE /licenses/NAME`, `GET /licenses` | counsel | `{duties, notice}` |
| `PUT DELETE /policy/OUTGOING`, `GET /policy` | counsel | `{accepts}` lists the duties that are accepted under that outgoing license |
| `GET PUT DELETE /components/NAME`, `GET /components?origin=` | developer | `{origin, licenses, notice}`. The licenses are alternatives, best first |
| `PUT DELETE /components/NAME/parts/PART/LINK`, `GET /parts?container=&component=` | developer | One link |
| `POST /imports` | developer | `{components: [{name, origin, licenses, notice, parts: [{component, link}]}], overwrite}` is an [import](#imports) |
| `GET /products/NAME` | | The acceptable and refused outgoing licenses, the components with unknown licenses, and in `own`, the components of our own that it contains |
| `GET /products/NAME/under/OUTGOING/objections` | | Each component that's in the way, with its alternatives and chains |
| `GET /products/NAME/under/OUTGOING/findings` | | The same for every borrowed component, with the `license` that it's taken under. While there's no objection, each page has a `version` |
| `GET /products/NAME/under/OUTGOING/notices` | | The combined notices, or 409 while there's an objection |
| `GET /products/NAME/under/OUTGOING/notices.txt` | | The same as a [notices file](#the-notices-file) |
| `GET PUT DELETE /products/NAME/under/OUTGOING/approval` | counsel | An [approval](#approvals), which is `{approved_by, approved_at, standing}`. PUT takes `?version=` |
| `GET /products/NAME/under/OUTGOING/approval/changes` | | The changes from what counsel last approved to the product now |
| `GET PUT /products/NAME/releases/LABEL`, `GET /products/NAME/releases` | developer | `{outgoing}` records the product as it is now, and needs a `current` approval under that license. A release is `{label, outgoing, version, released_by, released_at, approved_by, approved_at}`, and they're listed in the order made. It can't be changed or removed, and its product can't be removed |
| `GET /products/NAME/releases/LABEL/notices` | | The combined notices as they were then |
| `GET /products/NAME/releases/LABEL/notices.txt` | | The same as a notices file. Only a release's has a label in its first line |
| `GET /products/NAME/releases/LABEL/components` | | `{component, use}` for each borrowed component, as it was then |
| `GET /products/NAME/releases/LABEL/changes?to=` | | The changes from this release to another of the product's. Without `to`, those to the product now, under the release's outgoing license |

A *use* is `{ruling, is_shipped, license, duties, notices}`, with the duties that arrive under that license and the texts that the component requires, the license's first. A *change* is `{component, change, before, after}`, where `change` is `added`, `removed` or `changed`, and the last two are uses. Both are listed in order of name.

A `ruling` is `usable`, `refused_duties`, `unknown_license` (whose chain is in `shipped_by`) or `unknown_unshipped`, which doesn't block. A reply with `items` is a page: pass its `next` as `?after=`, escaped or not, until there's none, and `?limit=` for fewer. An error is `{error, code, field}`, the last two where they apply. NOTES.md has the finer rules and the limits.

## Imports
An import replaces the components that it lists, and all of their parts, in one transaction.

An entry for a borrowed component that leaves out `notice` keeps the saved one, even if its licenses change. `"notice": null` removes it, and so does making the component our own. `PUT /components/NAME` replaces the whole description, so there a notice that's left out is removed.

Listing a component of our own as our own replaces its parts for every product that contains it, with no warning. Naming it only in `parts` leaves it alone, so that's how to use another team's component.

An import that's otherwise valid gets 409, and saves nothing, for the first of these two reasons that applies. The error's `field` is the first entry at fault, and its message names that entry's component. `"overwrite": true` skips both checks, and changes nothing else. No other route makes them.
1. `shared_component` means that it would take from a borrowed component without listing all of that component's users. The message names the first unlisted user in order of name. A component's *users* are the components of our own that contain it, directly or through borrowed components alone, by links of any kind. An import *takes from* a component if it drops one of its links, or changes its origin, its notice, its licenses or their order. Both are judged by what was saved before the import.
2. `own_component` means that it lists as borrowed a component that's saved as our own, whatever contains that component.

## Approvals
An approval covers the product's borrowed components, which of them are shipped, the license that each is taken under, the names of the duties that arrive, and the notices, with the components that each names. Approving again replaces it, and no history is kept. Its `standing` is one of these:
- It's `blocked` while there's an objection, or the product is marked as borrowed. Counsel can still withdraw a borrowed product's approval, but approving it and its other reports get 404.
- Otherwise it's `changed` while anything that it covers differs from when it was given.
- Otherwise it's `current`.

While there's no objection, each page of findings has a `version`. Two versions are equal just when all that an approval covers is the same, even if they're of different products or outgoing licenses. Counsel should approve with the version on the first page. A later page's could cover a part that was added meanwhile, and that no page showed.

Once the caller is known to be counsel, approving is refused for the first of these reasons that applies. A refusal leaves any earlier approval as it was.
1. It gets 400 if its query has any name but `version`, which other routes would ignore, or if its body is anything but empty or an empty JSON object, whatever its content type.
2. It gets 404 if there's no such product of our own or outgoing license, and 422 if the product is too large.
3. It gets 409 `not_acceptable` while there's an objection.
4. It gets 409 `changed_since_read` if it names any version but the present one, even an empty one.

## The notices file
It's `text/plain; charset=utf-8`, and fails just as the `notices` route beside it does, with the same JSON error. This is the file of the example's release:

```
Third-party notices for app 1.0

== Copyright notices ==

* shell (MIT)

(c) Bo

== License texts ==

* readline (GPL-3.0)

GNU GENERAL PUBLIC LICENSE...

* shell (MIT)

Permission is hereby granted...
```

The components' own notices come first, and then the texts of their licenses. Each section keeps the order of the JSON report, and is left out if it's empty. Above a text are the components that require it, in order of name, with the license that each is taken under. A text that's required both as a license's and as a component's own is given once, under `License texts`.

## What's proved and what's tested
A proof holds for every product and policy, while a test tries only some. No proof can see what a SQL statement does. So the proofs begin with the rows that the database returns, and end with the results, before those become pages and JSON, or with what's sent to be saved.

Everything outside that is only tested, including that each route finds and saves the right rows. The main test compares the whole server with a plain model, on random worlds of up to five components. It makes random writes by every route but the accounts', and reads back all that's saved and reported. Races, crashes and lost replies are tested on a sample of the possible orders and faults.

### Which licenses are acceptable
It's proved that the product that's judged has exactly the components, links, licenses and duties that were read, and that a duty reaches it exactly when it can cross every link of some chain. It's proved that an outgoing license is listed as acceptable exactly when there's no objection, and as refused otherwise, and that each component is taken under the first of its licenses that can be met. The summary is proved to list exactly the unknown licenses, whether their components are shipped, and the components of our own inside the product.

The summary's counts of objections, the order of its lists and that `own` has each name once are only tested. If a link or a license that was read names something that wasn't, a check on every request gives 500 and no verdict.

### The reasons for an objection
It's proved that every objection comes with a real chain, that each refused duty has one that it can travel, and that no other duty is blamed. Each license on offer is proved to show exactly the duties that would arrive, and which of them are refused. That a chain is a shortest one is only tested.

### Notices
It's proved that the product's `notices` report has every required notice, once and byte for byte, and nothing else, and that each names exactly the components that require it. That this report is refused while there's an objection is only tested.

Less is proved of a release's report, and of the list that any notices file is written from. They're proved to have every required notice unchanged, with exactly the components that require it. That they have each text just once, and no other text, is only tested.

It's proved that each notice in that list goes in just one of the file's sections, and among the license texts exactly when some component requires it as its license's. Once the product has been read, its file is proved to be refused exactly when there's an objection. Writing the file is only tested, byte for byte, including its headings and the license beside each component. So is that it fails as its JSON report does.

### Approvals
It's proved that an approval is only saved for a product that has no objection, as the same transaction read it, and that any version that counsel names is the version of what's saved. A page of findings is proved to have a version exactly when there's no objection. While the product is our own, its approval is proved to be `blocked` exactly when there is one.

It's proved that an approval is `current`, or two versions are equal, only if all that an approval covers is the same. That's compared by a SHA-256 hash, so the proof assumes that different facts get different hashes. An approval doesn't cover which section of the notices file a text goes in.

It's only tested that an approval stays `current`, and a version the same, through a change that it doesn't cover, and that it's `blocked` while its product is marked as borrowed. It's also only tested that approving refuses anything else in its query or body, and that approvals from older builds keep their hash and standing, and still allow a release.

### Releases and changes
It's proved that a release is only saved with the uses and the version of a product that has no objection, and with an approval of that version that was read in the same transaction. What's kept for a release or an approval is proved to give back exactly the use of each borrowed component: its license, whether it's shipped, the duties that arrive and the notices that it requires, the license's first. Comparing two such records is proved to find exactly the components whose use differs, each once and in order of name.

The compiler checks that one function alone writes releases. That a release and its notices file read the same whatever happens later is only tested, including for one that an older build saved. So are which refusal a release gets, whether a change is called `added`, `removed` or `changed`, and that a `changed` approval never has an empty list of changes. Releases are raced with each other, and with edits, approvals, a withdrawal and their product's removal.

### Imports
It's proved that an import sends exactly the components and links in its body to be saved, and that it asks for a borrowed component's notice to be removed only if its entry says `"notice": null`. Without `overwrite`, it's proved to run its check before it saves the entries, and to succeed only if that found no reason to refuse it. It has then asked the database which of its borrowed entries are our own, and none was in the answer.

That query and the search for shared components are only tested, and so are which entry and user a refusal names. It's also only tested that a notice that's left out is kept, that the old links go and nothing else changes, and that an import is saved whole or not at all. Imports are compared with the model in worlds whose products share libraries, and are raced with other writes.

### Counsel's terms, and removing things
It's proved that setting a license or an outgoing license sends exactly the duties in its body to be saved. That these replace the old ones, whole or not at all, is only tested. So is that overlapping imports, licenses and policies all succeed with no deadlock, four at a time.

The database itself refuses a link to a missing component, and the removal of a duty, a component or an outgoing license that's in use, or of a product that has a release. Those answers are only tested, on new tables and on tables as a restored dump leaves them.

### Roles, names and pages
These are only tested: who may do what, on every route that the server has; that every route can reach any name; and that each list's pages are complete and in order. The names are drawn from what means something in a URL.

### Size and speed
These are only tested, by scripts that run the built server. Those in test/ run with `stet test --scripts`, and those in slow/ are run by hand.

| Script | What it shows |
|-|-|
| test/largest.py | Each report on the largest allowed product takes one to three seconds. |
| test/largest_releases.py | Approving or releasing that product takes two to five seconds, and a page of its changes one to three. |
| test/busy_releases.py | It's released within about ten seconds while another team keeps making any kind of write. |
| test/many_links.py | Listing 250,000 links takes at most about three times as long as reading them by product. |
| test/races.py | Large writes that overlap get the right answers, and an approval and a release outlast a pause of five seconds in the server. |
| slow/densest_imports.py | The imports with the most rows take five to about fifteen seconds. |
| slow/heaviest_releases.py | A product with 20,000 licenses can be released, and the longest possible page can be read. |

No test watches memory. Measured by hand, a report on the largest product took 270 MB, and 24 at once took 2.2 GB. Approving or releasing it took about 370 MB.
