// Starting the server. The tests of its routes are in scenes/.
import keys { FakeKeys }
import server/scenarios { run_command }
import server/test_db

with scenarios

fn expect_refusal_to_start() {
  test_db.run(main, [], autostart: false, () => {
    ended = run_command("")
    expect ended.exit_code == 2 and ended.stderr.contains("ADMIN_TOKEN")
    expect test_db.rows("select tablename from pg_tables where tablename = 'swap'").is_empty()
  })
}

test "with no ADMIN_TOKEN, the server stops before it migrates"
    with Keys, KeyChecks = FakeKeys.with_keys([("DATABASE_URL", "".bytes)]) {
  expect_refusal_to_start()
}

test "with an ADMIN_TOKEN of 15 bytes, the server stops before it migrates"
    with Keys, KeyChecks =
      FakeKeys.with_keys([("DATABASE_URL", "".bytes), ("ADMIN_TOKEN", "0123456789abcde".bytes)]) {
  expect_refusal_to_start()
}
