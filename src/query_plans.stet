// Steers how Postgres plans a transaction's queries. Each setting lasts until the transaction ends.
import sql
import server/db { Tx }

const no_scans: Sql = "set_config('enable_seqscan', 'off', true)"

// Just after a large import, Postgres still takes the tables for small ones. It would scan all the
// parts once for each component, which takes minutes.
pub fn prefer_indexes(edit tx: Tx) { _ = tx.one<Text>("select {no_scans}") }

// If Postgres takes a quick query for a large one, it spends longer compiling it than running it.
pub fn prefer_indexes_and_skip_compiling(edit tx: Tx) {
  _ = tx.one<Text>("select {no_scans} || set_config('jit', 'off', true)")
}
