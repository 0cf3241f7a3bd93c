import ./market { Euros, LotStems, Price, Stems, Turnover }

fn part(
  stems: Stems,
  turnover: Turnover,
  rival_stems: Stems,
  rival_turnover: Turnover,
) -> Compared {
  Compared {
    own: Sold { stems, turnover },
    rivals: Sold { stems: rival_stems, turnover: rival_turnover },
  }
}

expect premium([]) is none

test "the premium is a ratio of sums, and not a mean of the lots' premiums" {
  expect premium([part(100, 60, 300, 150), part(300, 270, 300, 300)]) == -5.7143
}

// Their mean of 0.001333… would be shown as 0.0013, which would make it 53.8462.
test "it comes from the rivals' exact mean price" {
  expect premium([part(1, 0.002, 3, 0.004)]) == 50
}

// The rivals' prices are a third and two thirds of a euro, so these are worth just 2,000.
test "a tie goes to the even digit, even if no part's value ends" {
  for (extra, shown) in [(-3, -2), (-1, 0), (1, 0), (3, 2)] {
    parts = [part(2_000, 1_000, 3, 1), part(2_000, Euros.units(1_000_000 + extra), 3, 2)]
    expect premium(parts) == Percent.units(shown)
  }
}

test "it spans the cheapest and the dearest prices" {
  expect premium([part(1_000_000, 1_000_000_000, 3, 0.003)]) == 99_999_900
  expect premium([part(1, 0.001, 3_000_000, 3_000_000_000)]) == -99.9999
}

test "any mix that sold at the rivals' prices has no premium" (
  mix: List<(Price, LotStems, LotStems)>,
) {
  parts = mix.map(((price, own, rivals)) => part(own, price * own, rivals, price * rivals))
  expect parts.is_empty() or premium(parts) == 0
}
