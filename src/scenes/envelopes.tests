// What the host is told about a closed swap's envelopes.
import /src/main { with_server }
import ./helpers/fairness { expect_fair_envelopes }
import ./helpers/setup { Gathering, admin, descriptions, gather }

with main

test "only the host is told what goes in each envelope, and only once the swap is closed" {
  with_server(() => {
    Gathering { swap, host, members } = gather(1, [1, 1, 0])
    (ann, bo, idle) = (members[0], members[1], members[2])
    path = "/swaps/{swap}/envelopes"
    expect host.client.get(path).text_at("code") == "swap_open"
    _ = host.close(swap)

    envelope = host.client.get("{path}/{ann.id}")
    expect envelope.text_at("member.name") == "Ann" and envelope.int_at("blocks.size") == 1
    expect envelope.text_at("blocks.0.description") == "Bo's no. 0"
    expect envelope.int_at("blocks.0.maker_id") == bo.id
    expect envelope.text_at("blocks.0.maker_name") == "Bo"
    expect host.client.get("{path}/{idle.id}").int_at("blocks.size") == 0
    expect host.client.get("{path}/{host.id}").status() == 404

    next = host.client.get("{path}?limit=2").text_at("next")
    expect host.client.get("{path}?after={next}").int_at("items.0.member.id") == idle.id
    for client in [ann.client, admin().client] {
      expect client.get(path).status() == 403 and client.get("{path}/{ann.id}").status() == 403
    }
  })
}

test "uneven batches are dealt fairly, with the host taking part, and swaps don't mix" {
  with_server(() => {
    Gathering { swap, host, members } = gather(2, [7, 1, 5, 0, 3])
    other = host.add_swap(3).int_at("id")
    _ = (host.join(swap), host.register(swap, descriptions("host", 4)))
    for member in members[..2] {
      _ = (member.join(other), member.register(other, descriptions("b", 3)))
    }

    for closed in [swap, other] { expect host.close(closed).status() == 200 }
    for closed in [swap, other] { expect_fair_envelopes(host, closed) }
  })
}
