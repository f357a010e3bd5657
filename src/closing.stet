// The route that closes a swap and deals out its blocks.
import error
import json { Json }
import server/db { Tx }
import server/http { SignedIn }
import server/verbs { Verbs }
import ./access { Login }
import ./allocation

pub fn add_routes(edit router: http.Router<Login>) {
  // The largest swaps take longer to deal than a request usually may. The real limit is 3 s, after
  // which the database ends an idle transaction. A repeat needs no key, since it finds the swap
  // closed.
  router.with(http.Options { cpu: 10s }, group => {
    group.change("POST /swaps/:swap_id/close", close_swap, key: :ignored)
  })
}

data Terms is http.Query { without_expected: Bool = false }

fn close_swap(caller: SignedIn<Login>, edit tx: Tx, swap_id: Int, terms: Terms) -> http.Response {
  // Unless the request fails, an open swap is dealt, and only with its own blocks and cap.
  claim if succeeds {
    any access.closer(_) returned found { found is none or allocation.allocate called }
  }

  claim before allocation.allocate(_, given, cap) {
    any access.Closer.batches(reader, _) returned batches {
      given == batches and cap == reader.swap.cap
    }
  }

  // It waits for expected blocks exactly when the host hasn't said to go without them.
  claim before allocation.allocate(_, _, _) {
    terms.without_expected or access.Closer.expects_blocks returned false
  }

  claim before still_expected() {
    not terms.without_expected and access.Closer.expects_blocks returned true
  }

  // A deal that's found is saved. Otherwise it's refused, with the makers that `allocate` named.
  claim after allocation.allocate(_, _, _) returned :dealt(_) { access.Closer.close called }
  claim if succeeds { access.Closer.close never failed }
  claim after allocation.allocate(_, _, _) returned :impossible(_) { no_deal called }
  claim before no_deal(named) {
    any allocation.allocate(_, _, _) returned outcome {
      outcome is :impossible(maker_ids) and maker_ids == named
    }
  }

  writer = access.lock_swap(caller, edit tx, swap_id)
  closer = access.closer(writer) else return http.json(200, json.encode(writer.swap))
  if not terms.without_expected and closer.expects_blocks(edit tx) { fail still_expected() }
  match allocation.allocate(swap_id, closer.batches(edit tx), closer.swap.cap) {
    :dealt(allocations) => http.json(200, json.encode(closer.close(edit tx, allocations)))
    :impossible(maker_ids) => no_deal(maker_ids)
  }
}

fn still_expected() -> error.Error {
  error.conflict("Some blocks are still expected.", code: "blocks_expected")
}

data NoDeal is Json { error: Literal, code: Literal, maker_ids: List<Int> }

fn no_deal(maker_ids: [Int]) -> http.Response {
  http.json(409, json.encode(NoDeal {
    error: "No deal exists: these makers sent more blocks than the envelopes can take from them.",
    code: "no_deal",
    maker_ids,
  }))
}
