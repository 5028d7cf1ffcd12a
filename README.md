# License Duties Tracker

An HTTP service on Postgres that carries license duties through a product's components, and shows which outgoing licenses the startup's policy allows. Developers record what contains what. Counsel enters the duties, the licenses and the policy. The service returns the acceptable licenses, the chain behind each objection, and one list of notices.

## Running it
It needs Postgres 14 or later, and makes its own tables in the database that `DATABASE_URL` names. `HOST` and `PORT` default to 127.0.0.1 and 8080.

    stet build
    export ADMIN_TOKEN=$(openssl rand -hex 16)
    DATABASE_URL=postgres://localhost/duties tmp/main &

## An example
```sh
api() { curl -sS -X "$2" "127.0.0.1:8080$3" -H "Authorization: Bearer $1" ${4:+--json "$4"}; echo; }
COUNSEL=$(api $ADMIN_TOKEN PUT /accounts/cy '{"role":"counsel"}' | cut -d'"' -f4)
DEV=$(api $ADMIN_TOKEN PUT /accounts/ann '{"role":"developer"}' | cut -d'"' -f4)

# Counsel: two duties, two incoming licenses, and the duties we'd take on under each outgoing one.
api $COUNSEL PUT /duties/credit '{"needs_notice":true,"crosses":{"compiled_in":true,"run_separately":true,"build_only":false}}'
api $COUNSEL PUT /duties/share '{"needs_notice":false,"crosses":{"compiled_in":true,"run_separately":false,"build_only":false}}'
api $COUNSEL PUT /licenses/MIT '{"duties":["credit"],"notice":"Permission is hereby granted..."}'
api $COUNSEL PUT /licenses/GPL-3.0 '{"duties":["credit","share"],"notice":"GNU GENERAL PUBLIC LICENSE..."}'
api $COUNSEL PUT /policy/Proprietary '{"accepts":["credit"]}'
api $COUNSEL PUT /policy/GPL-3.0 '{"accepts":["credit","share"]}'

# A developer: app has shell compiled in, which has readline compiled in.
api $DEV PUT /components/app '{"origin":"own"}'
api $DEV PUT /components/shell '{"origin":"borrowed","licenses":["MIT","GPL-3.0"],"notice":"(c) Bo"}'
api $DEV PUT /components/readline '{"origin":"borrowed","licenses":["GPL-3.0"]}'
api $DEV PUT /components/app/parts/shell/compiled_in
api $DEV PUT /components/shell/parts/readline/compiled_in

api $DEV GET /products/app
# {"acceptable":["GPL-3.0"],"refused":[{"outgoing":"Proprietary","objections":1}],"unknown":[]}
api $DEV GET /products/app/under/Proprietary/objections
# {"items":[{"component":"readline","ruling":"refused_duties",
#   "alternatives":[{"license":"GPL-3.0","is_known":true,"duties":["credit","share"],"refused":["share"]}],
#   "chains":[{"duties":["share"],"links":[{"container":"app","link":"compiled_in","component":"shell"},
#                                          {"container":"shell","link":"compiled_in","component":"readline"}]}]}]}
api $DEV GET /products/app/under/GPL-3.0/notices
api $COUNSEL PUT /products/app/under/GPL-3.0/approval
```

## Routes
Anyone with a token may read. A product is any component whose `origin` is `own`. A link is `compiled_in`, `run_separately` or `build_only`. Write a slash in a name as `%2F`.

| Route | Who writes | What it is |
|-|-|-|
| `PUT DELETE /accounts/NAME` | admin | `{role}` is `developer` or `counsel`. Each PUT gives a new token and ends the last |
| `GET PUT DELETE /duties/NAME`, `GET /duties` | counsel | `{crosses, needs_notice}` |
| `GET PUT DELETE /licenses/NAME`, `GET /licenses` | counsel | `{duties, notice}`. A license that isn't here is unknown |
| `PUT DELETE /policy/OUTGOING`, `GET /policy` | counsel | `{accepts}`. Any other duty is refused under that license |
| `GET PUT DELETE /components/NAME`, `GET /components?origin=` | developer | `{origin, licenses, notice}`. The licenses are alternatives, best first |
| `PUT DELETE /components/NAME/parts/PART/LINK`, `GET /parts?container=&component=` | developer | One link |
| `POST /imports` | developer | `{components: [{name, origin, licenses, notice, parts: [{component, link}]}]}` replaces those components and all their parts, in one transaction |
| `GET /products/NAME` | | The acceptable and refused outgoing licenses, and the components with unknown licenses |
| `GET /products/NAME/under/OUTGOING/objections` | | Each component that's in the way, with its alternatives and chains |
| `GET /products/NAME/under/OUTGOING/findings` | | The same for every borrowed component, with the `license` that it's taken under |
| `GET /products/NAME/under/OUTGOING/notices` | | The combined notices, or 409 while there's an objection |
| `GET PUT DELETE /products/NAME/under/OUTGOING/approval` | counsel | PUT gets 409 while there's an objection. `standing` is `current`, `changed` or `blocked` |

A `ruling` is `usable`, `refused_duties`, `unknown_license` (whose chain is in `shipped_by`) or `unknown_unshipped`, which doesn't block. A reply with `items` is a page: pass its `next` as `?after=` until there's none, and `?limit=` for fewer. An error is `{error, code, field}`, the last two where they apply. NOTES.md has the finer rules and the limits.

## What's proved and what's tested
These are proved for every product and policy, once they've been read from the database:
- A duty reaches the product exactly when some chain to its component has only links that the duty may cross.
- An outgoing license is listed as acceptable exactly when no shipped component has an unknown license, and each component that has a known license has one whose arriving duties are all accepted. The check that an approval goes through, and the one that marks it `blocked`, follow the same rule.
- Every objection has a chain. Each refused duty of each alternative has a real one that it may travel, and no other duty is blamed.
- The combined list has every required notice, exactly once and byte for byte, and nothing else.

These are only tested:
- Saving and loading, and turning the results into JSON and pages. The whole server is compared with a plain model on random products, which also checks the meaning of each link and of "shipped", since the proofs share those with the code.
- That the first usable license is the one taken, that a chain is a shortest one, and which components a notice names.
- Who may do what, writes that race, imports that meet crashes and lost replies, and an approval's turning `changed`.
- The largest allowed product, in test/largest.py. Its reports take one to three seconds each.

At run time, the database refuses a link to a missing component, and the removal of a duty, a component or an outgoing license that is in use.
