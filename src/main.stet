// An HTTP service that deals out the blocks of a quilt swap. Any number of copies can share the
// database. database.stet has the tables, and access.stet says who may do what.

import cores
import keys
import settings
import system
import server/config
import server/db { Db, Tx }
import server/http
import ./access { Login, Role }
import ./accounts
import ./allocation
import ./blocks
import ./closing
import ./database
import ./envelopes
import ./members
import ./preview
import ./swaps
import ./turns

// Whichever route closes a swap, it first locks it, and finds it open and the caller its host. In
// the same transaction it reads the swap's blocks, and saves just what `allocate` makes of them.
claim before access.Closer.close(closer, _, saved) inside db.change {
  any access.lock_swap(_, _, swap_id) returned writer {
    identical(writer.swap, closer.swap)
      and writer.id == writer.swap.host_id
      and writer.swap.closed_at is none
      and any access.Closer.batches(reader, _) returned batches {
        identical(reader, closer) and any allocation.allocate(id, given, cap) returned outcome {
          id == swap_id
            and given == batches
            and cap == closer.swap.cap
            and outcome is :dealt(allocations)
            and allocations == saved
        }
      }
  }
}

fn add_routes(edit router: http.Router<Login>) {
  accounts.add_routes(edit router)
  swaps.add_routes(edit router)
  members.add_routes(edit router)
  blocks.add_routes(edit router)
  preview.add_routes(edit router)
  closing.add_routes(edit router)
  envelopes.add_routes(edit router)
  router.health("/healthz", () => true)
}

// HOSTS lists the names that the server answers to, and DATABASE_URL names the database.
fn main() {
  system.private_file_modes()  // so that this machine's other users can't read what it saves
  host = settings.host("HOST") else "127.0.0.1"
  port = settings.port("PORT") else 8080
  admin_token = Keys.get("ADMIN_TOKEN") else fail config.invalid("ADMIN_TOKEN", "it isn't set")
  if not keys.has_min_size(admin_token, 16) {
    fail config.invalid("ADMIN_TOKEN", "it's under 16 bytes, so it could be guessed")
  }

  http_config = http.Config { max_body: 65_536, staff_role: Int(Role.staff) }

  // Check the settings first, since a migration can't be undone.
  http_config.validate(host)

  // Changes take turns by the locks in access/locks.stet. So a busy swap's requests wait for each
  // other, where serializable ones would keep starting again.
  var opened = db.open_from_settings(db.all_read_committed())
  opened.migrate<database.Migrations>()

  // Up to four cores serve requests. They share what's created above, and the database's
  // connections. Each has its own copy of anything that's created inside this call.
  cores.each(config.core_count(port), _ => {
    with Db = opened {
      http.serve(
        host,
        port,
        http_config,
        request => access.sign_in(request, admin_token),
        http.json_errors,
        add_routes,
        order: turns.TakeTurns {},
      )
    }
  })
}
