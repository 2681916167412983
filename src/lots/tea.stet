// The least and the most tea that a lot can make.
part of lots

// Tea is at least a twentieth of its fresh leaf, and never outweighs it. Nor does it outweigh the
// withered leaf, unless it's less than a gram over the recipe's target, since then it may be the
// scale that was wrong.
pub spec fn Lot.could_make(self, tea_grams: Grams) -> Bool {
  tea_grams <= @fresh_grams <= 20 * tea_grams
    and ((@last_reading() is some(last) and tea_grams <= last.grams)
      or (tea_grams - 1) * 100 < @fresh_grams * @recipe.wither_percent)
}

// Whatever its recipe and its readings, a lot isn't kept in its dryer with a usual yield, of 20% to
// 30%. Nor is it finished with that weight less its last digit.
pub proof fn limits_suit_a_usual_yield(lot: Lot, tea_grams: Grams) {
  require 20 * lot.fresh_grams <= 100 * tea_grams <= 30 * lot.fresh_grams
  claim lot.could_make(tea_grams)
  claim if tea_grams >= 10 { not lot.could_make(tea_grams / 10) }
}

pub fn Lot.least_tea(self) -> Int { @fresh_grams.ceil_div(20) }

// The greater of its last reading and its target weight.
pub fn Lot.most_tea(self) -> Int {
  target_grams = (@fresh_grams * @recipe.wither_percent).ceil_div(100)
  last = @last_reading() else return target_grams
  max(last.grams, target_grams)
}
