// Amounts of money, and the three places where they're rounded: `tax_on`, `Taxed.portion` and
// `split`.

pub type Money = Decimal(2)
pub type Amount = Money where it >= 0
pub type Rate = Decimal(4)  // a percentage, such as 8.875

pub fn percent(rate: Rate) -> Text { "{rate.text().without_trailing_zeros()}%" }

// The words that name a rate in a sentence, if there is one.
pub fn at_rate(rate: Rate?) -> Text {
  if rate is some(named) { " at {percent(named)}" } else { "" }
}

// Returns the tax to the nearest cent, or none if it's too large. Half a cent rounds away from
// zero.
pub fn tax_on(net: Money, rate: Rate) -> Money? { net.mul_div_decimal(rate, Rate(100), :half_up) }

// An amount, as the part that is a sale and the part that is tax.
pub data Taxed { net: Money = 0, tax: Money = 0 }

pub fn Taxed.gross(self) -> Money { @net + @tax }

pub fn Taxed.plus(self, other: Taxed) -> Taxed {
  Taxed { net: @net + other.net, tax: @tax + other.tax }
}

pub fn Taxed.minus(self, other: Taxed) -> Taxed {
  Taxed { net: @net - other.net, tax: @tax - other.tax }
}

pub spec fn total_gross(amounts: [Taxed]) -> Money {
  amounts.sum(amount => amount.net + amount.tax)
}

pub spec fn is_total_of(total: Taxed, amounts: [Taxed]) -> Bool {
  total.net == amounts.sum(amount => amount.net) and total.tax == amounts.sum(amount => amount.tax)
}

// Whether `part` can be taken from `whole` without overdrawing either its sale or its tax.
pub spec fn is_part_of(part: Taxed, whole: Taxed) -> Bool {
  0 <= part.net <= whole.net and 0 <= part.tax <= whole.tax
}

// Whether `share` is less than a cent from `amount * weight / whole`.
pub spec fn is_in_proportion(share: Money, amount: Money, weight: Money, whole: Money) -> Bool {
  (share.units - 1) * whole.units < amount.units * weight.units < (share.units + 1) * whole.units
}

// Whether the tax in `part` is in the same proportion as in `whole`, to the nearest cent. Half a
// cent goes the way that `rounding` says.
pub spec fn is_taxed_like(part: Taxed, whole: Taxed, rounding: Round) -> Bool {
  size = (whole.net + whole.tax).units
  exact = (part.net + part.tax).units * whole.tax.units
  size == 0 or match rounding {
    :half_up => (2 * part.tax.units - 1) * size <= 2 * exact < (2 * part.tax.units + 1) * size
    :half_down => (2 * part.tax.units - 1) * size < 2 * exact <= (2 * part.tax.units + 1) * size
    else => false
  }
}

// Returns the part of this amount that comes to `gross`. Its tax is rounded to the nearest cent.
pub fn Taxed.portion(self, gross: Money, rounding: Round) -> Taxed {
  proved require @net >= 0, @tax >= 0, 0 <= gross <= @net + @tax
  proved require rounding is :half_up | :half_down
  claim result.net + result.tax == gross
  claim is_part_of(result, self)
  claim is_taxed_like(result, self, rounding)

  if gross == 0 { return Taxed {} }
  tax = @tax.mul_div_decimal(gross, @gross(), rounding) else panic("a part is at most the whole")
  Taxed { net: gross - tax, tax }
}

// Whether `shares` add up to `amount`, and each is within a cent of its size's proportion.
pub spec fn is_split(shares: [Money], amount: Money, sizes: [Money]) -> Bool {
  shares.size == sizes.size and shares.sum() == amount and every i in 0..sizes.size {
    0 <= shares[i] <= sizes[i]
      and (amount == 0 or is_in_proportion(shares[i], amount, sizes[i], sizes.sum()))
  }
}

// Splits `amount` in proportion to the sizes, and returns a share for each. Leftover cents go to
// the shares that lost most by rounding down, and in a tie to the earlier one.
pub fn split(amount: Money, sizes: [Money]) -> List<Money> {
  proved require every size in sizes { size >= 0 }
  proved require 0 <= amount <= sizes.sum()
  claim is_split(result, amount, sizes)

  if amount == 0 { return List.filled(sizes.size, Money(0)) }
  amount.split_by_weights(sizes.map(size => size.units))
    else panic("the sizes are at least the amount")
}

// Splits `amount` by what each balance comes to with its tax.
pub fn spread(amount: Money, balances: [Taxed]) -> List<Money> {
  proved require every balance in balances { balance.net >= 0 and balance.tax >= 0 }
  proved require 0 <= amount <= total_gross(balances)
  claim result.size == balances.size
  claim result.sum() == amount
  claim every i in 0..balances.size { 0 <= result[i] <= balances[i].net + balances[i].tax }
  claim amount == 0 or every i in 0..balances.size {
    is_in_proportion(result[i], amount, balances[i].gross(), total_gross(balances))
  }

  split(amount, balances.map(balance => balance.gross()))
}
