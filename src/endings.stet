// How leaf leaves the factory: as tea, or thrown out. Its plot's account is settled as it goes.
part of factory

// Just the lot at `index` has left the lots, and one more has ended, now and in this way.
spec fn Factory.has_ended(self, was: Factory, index: Size, ending: Ending) -> Bool {
  index < was.lots.size
    and @lots == was.lots[..index] + was.lots[index + 1..]
    and @ended.last() is some(ended)
    and @ended == was.ended + [ended]
    and ended.at == @now
    and ended.ending == ending
}

// Takes a lot out of its dryer, with the tea that it made.
pub fn Factory.end_drying(edit self, number: Int, made_grams: Grams) {
  // A weight that a drying lot could have made is always taken, and no other is.
  claim succeeds == any lot in old @lots {
    lot.number == number and lot.stage is :drying and lot.could_make(made_grams)
  }

  claim if fails { identical(self, old self) }
  claim @queue == old @queue

  // Just that lot leaves, with its past as it was, and its own plot has its leaf and its tea.
  claim if succeeds {
    every index, was in old @lots {
      if was.number == number {
        @has_ended(old self, index, :finished)
          and @ended.last()?.lot is some(lot)
          and lot.follows_from(was, @now)
          and (lot.baskets == was.baskets and lot.corrections == was.corrections)
          and lot.made_grams == made_grams
          and @has_entered(old self, was.plot, Account {
            finished: was.fresh_grams,
            made: made_grams,
          })
      }
    }
  }

  index = @find_lot(number, :drying)
  fresh_grams = @lots[index].fresh_grams
  if made_grams > fresh_grams {
    fail Refusal { reason: "L{number} was only {show_grams(fresh_grams)} when it was fresh" }
  }

  most_tea = @lots[index].most_tea()
  if made_grams > most_tea {
    fail Refusal {
      reason: "L{number} can't make over {show_grams(most_tea)} of tea: check the weight",
    }
  }

  least_tea = @lots[index].least_tea()
  if made_grams < least_tea {
    fail Refusal {
      reason: "L{number} can't make under {show_grams(least_tea)} of tea: "
        + "check the weight, or discard it",
    }
  }

  var lot = @lots.remove(index)
  lot.end_drying(made_grams, @now)
  edit account = account_of(edit @accounts, lot.plot)
  account.finished += lot.fresh_grams
  account.made += made_grams
  @ended.push(Ended.finished(lot))
}

// Throws out a queued basket, and returns its weight.
pub fn Factory.reject(edit self, ticket: Name) -> Grams {
  claim succeeds == old (@locate(ticket) is some(:queued(_)))
  claim if fails { identical(self, old self) }
  claim if succeeds and old @locate(ticket) is some(:queued(position)) {
    spec was = old @queue[position].basket
    result == was.grams
      and @has_dequeued(old self, position)
      and @has_entered(old self, was.plot, Account { discarded: was.grams })
      and @lots == old @lots
  }

  position = match @find_basket(ticket) {
    :queued(position) => position
    :loaded(index, _) => {
      fail Refusal { reason: "basket {ticket} is already in {@lots[index].label()}" }
    }
  }

  basket = @queue.remove(position).basket
  account_of(edit @accounts, basket.plot).discarded += basket.grams
  basket.grams
}

// Throws out a whole lot. Its place and its bookings go with it, but a machine's delay stands.
pub fn Factory.discard(edit self, number: Int, reason: Name) {
  claim succeeds == any lot in old @lots { lot.number == number }
  claim if fails { identical(self, old self) }
  claim @queue == old @queue
  claim if succeeds {
    every index, was in old @lots {
      if was.number == number {
        @has_ended(old self, index, :discarded(reason))
          and @ended.last()?.lot == was
          and @has_entered(old self, was.plot, Account { discarded: was.fresh_grams })
      }
    }
  }

  index = @lots.find_where(lot => lot.number == number)
    else fail Refusal { reason: "L{number} isn't in the factory" }

  lot = @lots.remove(index)
  account_of(edit @accounts, lot.plot).discarded += lot.fresh_grams
  @ended.push(Ended.cut_off(lot, @now, :discarded(reason)))
}

// File their records first.
pub fn Factory.forget_ended(edit self) {
  claim identical(self, Factory { ..old self, ended: [] })

  @ended.clear()
}
