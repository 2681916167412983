// Each plot's account of its grams.
part of factory

// The grams of fresh leaf that a plot has sent, how many of them were in lots that have finished,
// the grams of tea that those lots made, and the grams of leaf that were thrown out.
pub data Account { received: Int = 0, finished: Int = 0, made: Int = 0, discarded: Int = 0 }

// A plot's account is opened by its first basket, and is never closed.
fn account_of(accounts: Map<Text, Account>, plot: Str) -> edit Account {
  accounts.get(plot) else panic("every plot that has sent leaf has an account")
}

// The accounts are as they were, but for these additions to one plot's.
spec fn Factory.has_entered(self, was: Factory, plot: Str, added: Account) -> Bool {
  @accounts.size == was.accounts.size and every name, before in was.accounts {
    @accounts.get(name) is some(account)
      and if name == plot {
        account.received == before.received + added.received
          and account.finished == before.finished + added.finished
          and account.made == before.made + added.made
          and account.discarded == before.discarded + added.discarded
      } else {
        account == before
      }
  }
}

// The accounts are as they were, but that this basket's grams count as received from another plot,
// which may be new.
spec fn Factory.has_transferred(self, was: Factory, basket: Basket, plot: Name) -> Bool {
  every name: Text {
    if name == basket.plot or name == plot {
      spec before = was.accounts.get(name) else Account {}
      @accounts.get(name) is some(account)
        and account.received
          == before.received + (if name == plot { basket.grams } else { -basket.grams })
        and (account.finished, account.made, account.discarded)
          == (before.finished, before.made, before.discarded)
    } else {
      @accounts.get(name) == was.accounts.get(name)
    }
  }
}
