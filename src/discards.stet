// Throws out leaf that has spoiled. Its grams stay in its plot's account, as discarded.
part of factory

// Just the lot at `index` has left the lots, and one more has been cut off, now and for this cause.
spec fn Factory.has_cut_off(self, was: Factory, index: Size, cause: lots.Cause) -> Bool {
  index < was.lots.size
    and @lots == was.lots[..index] + was.lots[index + 1..]
    and @cut_off.last() is some(ended)
    and @cut_off == was.cut_off + [ended]
    and ended.at == @now
    and ended.cause == cause
}

// Throws out a queued basket, and returns its weight.
pub fn Factory.reject(edit self, ticket: Name) -> Grams {
  claim succeeds == old (@locate(ticket) is some(:queued(_)))
  claim if fails { identical(self, old self) }
  claim if succeeds and old @locate(ticket) is some(:queued(position)) {
    spec was = old @queue[position]
    result == was.grams
      and @has_dequeued(old self, position)
      and @has_entered(old self, was.plot, 0, was.grams)
      and @lots == old @lots
  }

  position = match @find_basket(ticket) {
    :queued(position) => position
    :loaded(index, _) => {
      fail Refusal { reason: "basket {ticket} is already in {@lots[index].label()}" }
    }
  }

  basket = @queue.remove(position)
  _ = @queued_corrections.swap_remove(ticket)
  edit account = @accounts.get(basket.plot) else panic("every basket's plot has an account")
  account.discarded += basket.grams
  basket.grams
}

// Throws out a whole lot. Its place and its bookings go with it, but a machine's delay stands.
pub fn Factory.discard(edit self, number: Int, reason: Name) {
  claim succeeds == any lot in old @lots { lot.number == number and lot.stage is not :finished }
  claim if fails { identical(self, old self) }
  claim @queue == old @queue and identical(@queued_corrections, old @queued_corrections)
  claim if succeeds {
    every index, was in old @lots {
      if was.number == number {
        @has_cut_off(old self, index, :discarded(reason))
          and @cut_off.last()?.lot == was
          and @has_entered(old self, was.plot, 0, was.fresh_grams)
      }
    }
  }

  index = @lots.find_where(lot => lot.number == number and lot.stage is not :finished)
    else fail Refusal { reason: "L{number} isn't in the factory" }

  lot = @lots.remove(index)
  edit account = @accounts.get(lot.plot) else panic("every lot's plot has an account")
  account.discarded += lot.fresh_grams
  @cut_off.push(CutOff { lot, at: @now, cause: :discarded(reason) })
}
