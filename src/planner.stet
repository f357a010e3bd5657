// Steers Postgres's query planner.
import server/db { Tx }

// On old statistics, Postgres may take a table to be small, and scan all of it for each block. This
// rules that out until the transaction ends. It would compile a scan that it can't avoid, since
// that now looks costly, so `jit` is off too.
pub fn use_indexes(edit tx: Tx) {
  _ = tx.all<Text>(
    "select set_config(setting, 'off', true) from unnest(array['enable_seqscan', 'jit']) setting"
  )
}
