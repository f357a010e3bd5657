// The route that tells the host how closing would go.
import json { Json }
import server/db { Tx }
import server/http
import server/verbs { Verbs }
import ./access { Awaited, Cap, Login, Reader }
import ./allocation { Batch }
import ./forecast

pub fn add_routes(edit router: http.Router<Login>) {
  router.with(http.Options { cpu: 3s }, group => {
    group.query("GET /swaps/:swap_id/preview", show_preview)
  })
}

data Surplus is Json { member_id: Int, block_ids: List<Int> }

data Preview { has_deal: Bool, least_cap: Int?, waiting_for: List<Awaited>, surplus: List<Surplus> }
Preview is Json { writes_null = true }

fn show_preview(reader: Reader, edit tx: Tx) -> Preview {
  claim before preview(given, cap, _) {
    any access.mail(_, _) returned found { given == found.arrived and cap == reader.swap.cap }
  }

  mail = access.mail(reader, edit tx)
  preview(mail.arrived, reader.swap.cap, mail.awaited)
}

fn preview(batches: [Batch], cap: Cap, take waiting_for: List<Awaited>) -> Preview {
  spec sizes = allocation.sizes_of(batches)
  claim result.has_deal == forecast.fits(sizes, cap)
  claim if result.least_cap is some(least) { least >= 1 }
  claim every other: Int {
    if other >= 1 {
      forecast.fits(sizes, other) == (result.least_cap is some(least) and other >= least)
    }
  }

  // What's left has a deal, and nothing more would.
  claim any kept: List<Size> {
    is_surplus(result.surplus, batches, kept)
      and forecast.fits(kept, cap)
      and forecast.has_no_deal_over(sizes, cap, kept.sum())
      and forecast.is_taken_from_the_top(kept, sizes)
  }

  sent = batches.map(batch => Size(batch.block_ids.size))
  Preview {
    has_deal: forecast.has_deal(sent, cap),
    least_cap: forecast.least_cap(sent),
    waiting_for,
    surplus: surplus(batches, forecast.most_kept(sent, cap)),
  }
}

// The list has the rest of each batch that isn't kept whole, in the batches' order.
spec fn is_surplus(listed: [Surplus], batches: [Batch], kept: [Size]) -> Bool {
  cut = range_list(0, batches.size)
    .filter(at => (kept.get(at) else 0) < (batches.get(at)?.block_ids.size else 0))
  kept.size == batches.size and listed.size == cut.size and every place, at in cut {
    listed[place].member_id == batches[at].maker_id
      and listed[place].block_ids == batches[at].block_ids[kept[at]..]
  }
}

// Each member keeps the first blocks of their batch, which have the lowest ids.
fn surplus(batches: [Batch], kept: [Size]) -> List<Surplus> {
  proved require kept.size == batches.size
  claim is_surplus(result, batches, kept)

  var found = List<Surplus>()
  for at, batch in batches {
    if kept[at] < batch.block_ids.size {
      found.push(Surplus { member_id: batch.maker_id, block_ids: batch.block_ids[kept[at]..] })
    }
  }

  found
}
