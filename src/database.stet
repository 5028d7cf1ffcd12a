// The tables.
import server/db

pub type Migrations {}

// At startup the server runs any of these that it hasn't run before. To change a table, add a step
// at the end, and never edit one that has run.
pub Migrations is db.Schema {
  steps = [
    db.app_id("a7408fcfa501ebbf"),
    db.step(
      "create_account",
      """
        create table account (
          name text primary key,
          role text not null check (role in ('developer', 'counsel')),
          token_hash bytea not null unique)
        """,
    ),
    db.step(
      "create_duty",
      """
        create table duty (
          name text collate "C" primary key,
          compiled_in boolean not null,
          run_separately boolean not null,
          build_only boolean not null,
          needs_notice boolean not null)
        """,
    ),
    db.step(
      "create_license",
      """
        create table license (name text collate "C" primary key, notice text not null);
        create table license_duty (
          license text collate "C" not null references license on delete cascade,
          duty text collate "C" not null references duty,
          primary key (license, duty));
        create index license_duty_by_duty on license_duty (duty)
        """,
    ),
    db.step(
      "create_policy",
      """
        create table outgoing (name text collate "C" primary key);
        create table accepted_duty (
          outgoing text collate "C" not null references outgoing on delete cascade,
          duty text collate "C" not null references duty,
          primary key (outgoing, duty));
        create index accepted_duty_by_duty on accepted_duty (duty)
        """,
    ),
    db.step(
      "create_component",
      """
        create table component (
          id bigserial primary key,
          name text collate "C" not null unique,
          origin text not null check (origin in ('own', 'borrowed')),
          licenses text[] not null,
          notice text,
          check (origin = 'borrowed' or (cardinality(licenses) = 0 and notice is null)))
        """,
    ),
    db.step(
      "create_part",
      """
        create table part (
          container_id bigint not null references component on delete cascade,
          link text not null check (link in ('compiled_in', 'run_separately', 'build_only')),
          component_id bigint not null references component,
          primary key (container_id, component_id, link));
        create index part_by_component on part (component_id)
        """,
    ),
    db.step(
      "create_approval",
      """
        create table approval (
          product_id bigint not null references component,
          outgoing text collate "C" not null references outgoing,
          approved_by text not null,
          approved_at timestamptz not null,
          fingerprint bytea not null,
          primary key (product_id, outgoing))
        """,
    ),
    // Only the product is a foreign key, so that a release stands in the way of no other removal.
    db.step(
      "create_release",
      """
        create table release (
          product_id bigint not null references component,
          number bigint not null,
          label text collate "C" not null,
          outgoing text not null,
          version text not null,
          released_by text not null,
          released_at timestamptz not null,
          approved_by text not null,
          approved_at timestamptz not null,
          texts text[] not null,
          entries text not null,
          primary key (product_id, label),
          unique (product_id, number))
        """,
    ),
    // An older build approves without writing this, so `fingerprint` says which approval it's of.
    db.step(
      "create_approved_uses",
      """
        create table approved_uses (
          product_id bigint not null,
          outgoing text collate "C" not null,
          fingerprint bytea not null,
          texts text[] not null,
          entries text not null,
          primary key (product_id, outgoing),
          foreign key (product_id, outgoing) references approval on delete cascade)
        """,
    ),
  ]
}
