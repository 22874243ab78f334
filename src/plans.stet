// Postgres plans a statement by its statistics, and those are wrong just when a transfer is large:
// they put a new offer or collection at one row. It then sees no harm in reading one side of a join
// again for each row of the other. So where many rows are read, a statement leaves it no choice:
// - It starts from one table, by an index.
// - It finds each other row by its key, in a subquery that gives one value or ends in `offset 0`.
//   Postgres makes no join of those, as it does of `in` and `exists`.
// - Its transaction first calls `follow_indexes`.
import server/db { Tx }

// From here on, the transaction uses an index wherever one fits, and no plan that was saved while a
// table was small. `jit` is off since Postgres would spend longer compiling lookups than doing
// them.
pub fn follow_indexes(edit tx: Tx) {
  _ = tx.one<Text>("""
    select set_config('enable_seqscan', 'off', true) || set_config('jit', 'off', true)
      || set_config('plan_cache_mode', 'force_custom_plan', true)
    """)
}

// Call this before writing many rows, or Postgres plans the check of each one's foreign keys. The
// old plans go, since the database's rules keep theirs too.
pub fn save_new_plans(edit tx: Tx) {
  tx.execute("discard plans")
  tx.execute("set local plan_cache_mode = auto")
}
