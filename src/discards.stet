// Throws out leaf that has spoiled. Its grams stay in its plot's account, as discarded.
part of factory

// Throws out a queued basket, and returns its weight.
pub fn Factory.reject(edit self, ticket: Name) -> Grams {
  position = match @find_basket(ticket) {
    :queued(position) => position
    :loaded(index, _) => {
      fail Refusal { reason: "basket {ticket} is already in {@lots[index].label()}" }
    }
  }

  basket = @queue.remove(position)
  _ = @queued_corrections.swap_remove(ticket)
  edit account = @accounts.get(basket.plot) else panic("every basket's plot has an account")
  account.discarded += basket.grams
  basket.grams
}

// Throws out a whole lot. Its place and its bookings go with it, but a machine's delay stands.
pub fn Factory.discard(edit self, number: Int, reason: Name) {
  index = @lots.find_where(lot => lot.number == number and lot.stage is not :finished)
    else fail Refusal { reason: "L{number} isn't in the factory" }

  lot = @lots.remove(index)
  edit account = @accounts.get(lot.plot) else panic("every lot's plot has an account")
  account.discarded += lot.fresh_grams
  @cut_off.push(CutOff { lot, at: @now, cause: :discarded(reason) })
}
