// Keeps one caller from taking all of the database's connections. A request holds one even while
// it waits for a lock, so a caller's other requests wait here instead.
import error
import server/http
import server/slots
import ./access { Login }

const max_at_once = 4  // There are 14 connections for transactions, unless SQL_POOL is set.
const max_wait = 20s

pub data TakeTurns {}

pub TakeTurns is http.Order<Login> {
  fn answer(
    self,
    edit arrived: http.Arrived<Login>,
    steps: http.OrderSteps<Login>,
  ) -> http.Response {
    arrived.require_path()
    route = arrived.require_route()
    login = arrived.caller() else return arrived.run(steps, route)

    // This goes by token, so that a thief's unfinished requests don't hold up the account's new
    // one.
    slots.run_when_free(
      login.token_key(),
      () => max_at_once,
      max_wait,
      () => arrived.run(steps, route),
    ) else fail error.new(429, "Too many of your requests are waiting.", code: "busy")
  }
}
