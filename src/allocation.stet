// Turns the dealer's numbers into real blocks and people.
import sql { Row }
import ./dealer

// All of the blocks that one member sent.
pub data Batch is Row { maker_id: Int, block_ids: List<Int> }

pub data Allocation is Row { swap_id: Int, block_id: Int, maker_id: Int, recipient_id: Int }

pub type Outcome =
  | dealt(List<Allocation>)
  | impossible(List<Int>)  // The ids of makers whose blocks can't all be placed.

pub fn allocate(swap_id: Int, batches: [Batch], cap: Int) -> Outcome {
  require cap >= 1

  match dealer.deal(batches.map(batch => Size(batch.block_ids.size)), cap) {
    :dealt(shares) => :dealt(hand_out(swap_id, batches, shares))
    :impossible(makers) => :impossible(makers.map(maker => batches[maker].maker_id))
  }
}

fn hand_out(swap_id: Int, batches: [Batch], shares: dealer.Shares) -> List<Allocation> {
  var allocations = List<Allocation>()
  for maker, batch in batches {
    var handed_out = 0
    for envelope, share in shares[maker] {
      recipient_id = batches[envelope].maker_id
      for block_id in batch.block_ids[handed_out..handed_out + share] {
        allocations.push(Allocation { swap_id, block_id, maker_id: batch.maker_id, recipient_id })
      }

      handed_out += share
    }
  }

  allocations
}
