// The route that tells the host how closing would go.
import json { Json }
import server/db { Tx }
import server/http
import server/verbs { Verbs }
import ./access { Awaited, Cap, Login, Reader }
import ./allocation { Batch }
import ./forecast

pub fn add_routes(edit router: http.Router<Login>) {
  router.with(http.Options { cpu: 3s }, group => {
    group.query("GET /swaps/:swap_id/preview", show_preview)
  })
}

data Surplus is Json { member_id: Int, block_ids: List<Int> }

data Preview { has_deal: Bool, least_cap: Int?, waiting_for: List<Awaited>, surplus: List<Surplus> }
Preview is Json { writes_null = true }

fn show_preview(reader: Reader, edit tx: Tx) -> Preview {
  mail = access.mail(reader, edit tx)
  preview(mail.arrived, reader.swap.cap, mail.awaited)
}

fn preview(batches: [Batch], cap: Cap, take waiting_for: List<Awaited>) -> Preview {
  sent = batches.map(batch => Size(batch.block_ids.size))
  Preview {
    has_deal: forecast.has_deal(sent, cap),
    least_cap: forecast.least_cap(sent),
    waiting_for,
    surplus: surplus(batches, forecast.most_kept(sent, cap)),
  }
}

// Each member keeps the first blocks of their batch, which have the lowest ids.
fn surplus(batches: [Batch], kept: [Size]) -> List<Surplus> {
  var found = List<Surplus>()
  for at, batch in batches {
    if kept[at] < batch.block_ids.size {
      found.push(Surplus { member_id: batch.maker_id, block_ids: batch.block_ids[kept[at]..] })
    }
  }

  found
}
