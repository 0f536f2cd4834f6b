// Lemmas for the claims in shares.stet.

part of shares

// The shares are the closest, and would be even if their shortfalls moved apart by the margin.
spec fn wins_by(margin: Int, shares: [Int], weights: [Int], total: Int) -> Bool {
  whole = weights.sum()
  shares.size == weights.size and every i, weight in weights {
    short = shortfall(shares[i], weight, whole, total)
    short.abs() + margin < whole and every j, other in weights {
      short - shortfall(shares[j], other, whole, total) + margin + Int(i < j) <= whole
    }
  }
}

// The exact number, times 2^60 / step, is from `scaled` to `scaled + loss`.
spec fn loses_at_most(loss: Int, scaled: Int, exact: Int, step: Int) -> Bool {
  scaled * step <= exact * (1 << 60) <= (scaled + loss) * step
}

proof fn lost_bits_change_nothing(shares: [Int], scaled: [Weight], weights: [F64], total: Total) {
  require any width: Width { is_scaling(scaled, weights, width) }
  require shares.sum() == total, every share in shares { share >= 0 }
  require is_closest(shares, scaled, total), favors_earlier(shares, scaled, total)
  require (every at, weight in weights { scaled[at] >= 1 << 52 or weight == 0.0 })
    or wins_by((scaled.size + 1) * total, shares, scaled, total)

  spec exact = exact_sizes(weights)
  claim is_closest(shares, exact, total) and favors_earlier(shares, exact, total)

  spec loss = Int(wins_by((scaled.size + 1) * total, shares, scaled, total))
  prove every width: Width {
    if is_scaling(scaled, weights, width) { wins_by(0, shares, exact, total) }
  } by {
    prove every at in 0..scaled.size { loses_at_most(loss, scaled[at], exact[at], 1 << width) } by {
      scaling.loses_under_one(weights[at], width)
    }

    margin_covers_loss(shares, scaled, exact, total, loss, 1 << width)
  }
}

proof fn margin_covers_loss(
  shares: [Int],
  scaled: [Int],
  exact: [Int],
  total: Int,
  loss: Int,
  step: Int,
) {
  require step > 0, loss >= 0, exact.size == scaled.size
  require every share in shares { 0 <= share <= total }
  require every at in 0..scaled.size { loses_at_most(loss, scaled[at], exact[at], step) }
  require wins_by(loss * (scaled.size + 1) * total, shares, scaled, total)
  claim wins_by(0, shares, exact, total)

  spec (whole, exact_whole, spread) = (scaled.sum(), exact.sum(), loss * scaled.size * total)
  spec margin = loss * (scaled.size + 1) * total
  losses_add_up(scaled, exact, loss, step)
  prove every i in 0..shares.size {
    every j in 0..shares.size {
      short = shortfall(shares[i], exact[i], exact_whole, total)
      short.abs() < exact_whole
        and short - shortfall(shares[j], exact[j], exact_whole, total) + Int(i < j) <= exact_whole
    }
  } by {
    shortfall_moves_little(shares[i], i, scaled, exact, total, loss, step)
    shortfall_moves_little(shares[j], j, scaled, exact, total, loss, step)
    spec (a, b) =
      (shortfall(shares[i], scaled[i], whole, total), shortfall(shares[j], scaled[j], whole, total))
    spec exact_a = shortfall(shares[i], exact[i], exact_whole, total)
    spec exact_b = shortfall(shares[j], exact[j], exact_whole, total)
    gap_survives((a - spread, b - spread, whole), (exact_a, exact_b, exact_whole), margin, step)
  }
}

// Each triple is two shortfalls and the whole.
proof fn gap_survives(scaled: (Int, Int, Int), exact: (Int, Int, Int), loss: Int, step: Int) {
  require step > 0, scaled.2 * step <= exact.2 * (1 << 60)
  require loses_at_most(loss, scaled.0, exact.0, step), loses_at_most(loss, scaled.1, exact.1, step)
  claim if -scaled.2 < scaled.0 < scaled.2 - loss { exact.0.abs() < exact.2 }
  claim if scaled.0 - scaled.1 + loss <= scaled.2 { exact.0 - exact.1 <= exact.2 }
  claim if scaled.0 - scaled.1 + loss < scaled.2 { exact.0 - exact.1 < exact.2 }
}

proof fn shortfall_moves_little(
  share: Int,
  at: Int,
  scaled: [Int],
  exact: [Int],
  total: Int,
  loss: Int,
  step: Int,
) {
  require step > 0, 0 <= share <= total, loss >= 0, 0 <= at < scaled.size, exact.size == scaled.size
  require loses_at_most(loss, scaled[at], exact[at], step)
  require loses_at_most(loss * scaled.size, scaled.sum(), exact.sum(), step)
  claim loses_at_most(
    loss * (scaled.size + 1) * total,
    shortfall(share, scaled[at], scaled.sum(), total) - loss * scaled.size * total,
    shortfall(share, exact[at], exact.sum(), total),
    step,
  )
}

proof fn losses_add_up(scaled: [Int], exact: [Int], loss: Int, step: Int) {
  require exact.size == scaled.size
  require every at in 0..scaled.size { loses_at_most(loss, scaled[at], exact[at], step) }
  claim loses_at_most(loss * scaled.size, scaled.sum(), exact.sum(), step)

  if scaled.size > 0 {
    losses_add_up(scaled[..scaled.size - 1], exact[..exact.size - 1], loss, step)
  }
}
