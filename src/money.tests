fn taxed(net: Money, tax: Money) -> Taxed { Taxed { net, tax } }

test "half a cent of worked-out tax rounds away from zero" {
  expect tax_on(0.10, 5) == 0.01 and tax_on(-0.10, 5) == -0.01 and tax_on(0.09, 5) == 0
}

test "an amount is spread by what each rate comes to with its tax" {
  expect spread(112.50, [taxed(100, 20), taxed(100, 5)]) == [60, 52.50]
}

test "a leftover cent goes to the share that lost most by rounding down" {
  expect spread(1, [taxed(1, 0), taxed(2, 0)]) == [0.33, 0.67]
}

test "in a tie, a leftover cent goes to the earlier share" {
  expect spread(1, [taxed(1, 0), taxed(1, 0), taxed(1, 0)]) == [0.34, 0.33, 0.33]
}

test "half a cent of tax rounds the way that's asked, and the rest to the nearest cent" {
  expect taxed(100, 20).portion(0.03, :half_up) == taxed(0.02, 0.01)
  expect taxed(100, 20).portion(0.02, :half_up) == taxed(0.02, 0)
  expect taxed(100, 20).portion(0.03, :half_down) == taxed(0.03, 0)
  expect taxed(100, 20).portion(0.04, :half_down) == taxed(0.03, 0.01)
}

test "a balance of nothing gets nothing" {
  expect spread(0.01, [taxed(0, 0), taxed(5, 0)]) == [0, 0.01]
  expect spread(0, [taxed(0, 0)]) == [0]
  expect taxed(0, 0).portion(0, each(:half_up, :half_down)) == taxed(0, 0)
}

test "huge amounts are spread exactly" {
  balance = taxed(30_000_000_000_000_000, 6_000_000_000_000_000)
  half = taxed(15_000_000_000_000_000, 3_000_000_000_000_000)
  expect spread(36_000_000_000_000_000, [balance, balance]) == [half.gross(), half.gross()]
  expect balance.portion(half.gross(), each(:half_up, :half_down)) == half
}
