// Lemmas for the claims in account.stet.
part of account

// What's paid and what's credited never take the same cent of tax or of sales.
proof fn parts_never_overlap(paid: [Taxed], credited: [Taxed], billed: [Taxed]) {
  require are_portions(paid, billed, :half_up), are_portions(credited, billed, :half_down)
  require every i in 0..billed.size {
    paid[i].net + paid[i].tax + credited[i].net + credited[i].tax <= billed[i].net + billed[i].tax
  }

  claim every i in 0..billed.size {
    paid[i].net + credited[i].net <= billed[i].net
      and paid[i].tax + credited[i].tax <= billed[i].tax
  }
}
