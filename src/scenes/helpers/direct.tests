// Goes straight to the scene's database, as another program might.
import sql
import server/db { Db }
import server/scenarios { wait }
import server/test_db

pub fn stored_accounts() -> List<List<Text?>> {
  test_db.rows("select id, name, role, token_hash::text from account order by id")
}

pub fn stored_allocations() -> List<List<Text?>> {
  test_db.rows("select * from allocation order by block_id")
}

// Runs these as one transaction.
pub fn is_committed(statements: [sql.Statement]) -> Bool {
  with db.Pool = db.new_pool(), Db = test_db.of_scene() {
    db.transaction(tx => {
      for statement in statements { tx.execute(statement) }
    }) catch _ {
      return false
    }
  }

  true
}

pub fn hold_lock(lock: sql.Statement, time: Duration) {
  var connection = test_db.of_scene()
  connection.idle_transaction_timeout = none
  with db.Pool = db.new_pool(), Db = connection {
    db.transaction_no_retry(tx => {
      _ = tx.execute_and_count(lock)
      wait(time)
    })
  }
}

// Holds the swap's lock, as a long close does.
pub fn keep_busy(swap: Int, time: Duration) {
  hold_lock("select id from swap where id = {swap} for no key update", time)
}
