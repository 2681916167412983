// Throws out leaf that has spoiled. Its grams stay in its plot's account, as discarded.
part of factory

// Throws out a queued basket, and returns its weight.
pub fn Factory.reject(edit self, ticket: Name) -> Grams {
  position = match @find_basket(ticket) {
    :queued(position) => position
    :loaded(index, _) => {
      fail Refusal { reason: "basket {ticket} is already in {@lots[index].label()}" }
    }
  }

  basket = @queue.remove(position)
  edit account = @accounts.get(basket.plot) else panic("every basket's plot has an account")
  account.discarded += basket.grams
  basket.grams
}
