import ./baskets { Correction }

// The first version of the program saved this. Each claim that's added to a saved type is tested
// as the state is read, so it mustn't turn this one away.
const first_state: [u8] = embed "golden/first.state"

test "a state that the first version saved can still be read" {
  saved = decode_state(first_state) else panic("it can't be read")
  expect saved.ended.map(ended => ended.lot.stage) == [:finished]
  expect saved.lots.map(lot => lot.stage)
    == [:drying, :resting, :rolling, :ready, :withering, :filling]
  expect saved.queue.map(queued => queued.basket.ticket) == ["B8"]
}

test "the leaf in that state can be put right and thrown out" {
  var saved = decode_state(first_state) else panic("it can't be read")
  saved.forget_ended()
  for lot in copy saved.lots {
    _ = saved.correct(lot.baskets[0].ticket, 1)
    saved.discard(lot.number, "mould")
  }

  _ = saved.withdraw("B8")
  expect saved.accounts.all(
    (_, account) => account.received == account.finished + account.discarded
  )
  expect saved.ended.size == 6 and decode_state(encode_state(saved)) == saved
}

// The last version whose corrections were all of weights saved this.
const corrected_state: [u8] = embed "golden/corrected.state"

test "a state with corrections from before relabelling keeps them, and can be relabelled" {
  var saved = decode_state(corrected_state) else panic("it can't be read")
  for ticket in ["B1", "B3"] { _ = saved.relabel(ticket, "P1") }
  saved.fill_troughs()
  at = saved.now
  expect saved.lots[0].corrections == [
    Correction { ticket: "B1", at, change: :reweighed(1_400, 14_000) },
    Correction { ticket: "B2", at, change: :withdrawn(900) },
    Correction { ticket: "B1", at, change: :relabelled("P7", "P1") },
    Correction { ticket: "B3", at, change: :reweighed(1_200, 12_000) },
    Correction { ticket: "B3", at, change: :relabelled("P2", "P1") },
  ]
  expect decode_state(encode_state(saved)) == saved
}
