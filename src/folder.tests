// The first version of the program saved this. Each claim that's added to a saved type is tested
// as the state is read, so it mustn't turn this one away.
const first_state: [u8] = embed "golden/first.state"

test "a state that the first version saved can still be read" {
  saved = decode_state(first_state) else panic("it can't be read")
  expect saved.lots.map(lot => lot.stage)
    == [:finished, :drying, :resting, :rolling, :ready, :withering, :filling]
  expect saved.queue.map(basket => basket.ticket) == ["B8"]
}

test "the leaf in that state can be put right and thrown out" {
  var saved = decode_state(first_state) else panic("it can't be read")
  saved.remove_finished()
  for lot in copy saved.lots {
    _ = saved.correct(lot.baskets[0].ticket, 1)
    saved.discard(lot.number, "mould")
  }

  saved.withdraw("B8")
  expect saved.accounts.all(
    (_, account) => account.received == account.finished + account.discarded
  )
  expect saved.cut_off.size == 6 and decode_state(encode_state(saved)) == saved
}
