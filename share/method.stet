// The impartial method. A pool, which is all or part of a song, is cut into one equal portion for
// each writer, and each writer's ratings divide their portion among the others, in proportion.
//
// Ratings come as a square table, in which `rows[rater][writer]` is what `rater` gave `writer`.
import big { Integer }
import ./rounding { ExactShares, Pool, comes_first, total, whole_song }

// Whether every writer has given out some points, and none to themselves.
pub fn is_complete(rows: [List<Int>]) -> Bool {
  claim result
    == (rows.size > 0 and (every rater, row in rows { is_fair_row(row, rater, rows.size) }))

  for rater, row in rows {
    if not is_fair_row(row, rater, rows.size) { return false }
  }

  not rows.is_empty()
}

fn is_fair_row(row: [Int], rater: Int, writer_count: Int) -> Bool {
  row.size == writer_count
    and row.get(rater) == 0
    and row.all(points => points >= 0)
    and row.sum() > 0
}

// Returns each writer's share of the pool, in hundredths of a percent of the song.
pub fn split(rows: [List<Int>], pool: Pool = whole_song) -> List<Int> {
  require is_complete(rows)
  claim is_split_of(result, rows, pool)
  claim every share in result { share >= 0 }

  // Rounding never puts a writer behind one whose exact share is smaller.
  claim every writer, share in result {
    every other, other_share in result {
      if numerator(rows, writer) > numerator(rows, other) { share >= other_share }
    }
  }

  exact_shares(rows).rounded(pool)
}

pub fn exact_shares(rows: [List<Int>]) -> ExactShares {
  proved require is_complete(rows)
  claim result.cover_the_pool() and result.parts.size == rows.size
  claim result.whole.value() == rows.size * denominator(rows)
  claim every writer, part in result.parts { part.value() == numerator(rows, writer) }

  // A part that equals `portion` stands for one whole portion.
  var parts = List.filled(rows.size, Integer.from_int(0)), portion = Integer.from_int(1)
  for done, row in rows {
    invariant parts.size == rows.size and total(parts) == done * portion.value()
    invariant portion.value() == denominator(rows[..done]) and portion.value() > 0
    invariant every writer, part in parts {
      part.value() == numerator(rows[..done], writer) and part.value() >= 0
    }

    parts = with_portion_added(parts, portion, row)
    portion = portion.mul_int(row.sum())
  }

  ExactShares { parts, whole: portion.mul_int(rows.size) }
}

// Adds `row[i] / row.sum()` to each `parts[i] / portion`, and returns the new numerators.
fn with_portion_added(parts: [Integer], portion: Integer, row: [Int]) -> List<Integer> {
  proved require parts.size == row.size
  claim result.size == parts.size
  claim total(result) == (total(parts) + portion.value()) * row.sum()
  claim every i, sum in result {
    sum.value() == parts[i].value() * row.sum() + portion.value() * row[i]
  }

  all_points = row.sum()
  var sums = List<Integer>()
  for done, part in parts {
    invariant total(sums) == total(parts[..done]) * all_points + portion.value() * row[..done].sum()

    sums.push(part.mul_int(all_points).add(portion.mul_int(row[done])))
  }

  sums
}

// ## What the method means
// A writer receives the sum of `row[writer] / row.sum()` portions, over all the rows. These two
// give that sum as one fraction, by a/b + c/d = (ad + cb) / bd.

pub spec fn numerator(rows: [List<Int>], writer: Int) -> Int {
  last = rows.last() else return 0
  rest = rows[..rows.size - 1]
  numerator(rest, writer) * last.sum() + (last.get(writer) else 0) * denominator(rest)
}

pub spec fn denominator(rows: [List<Int>]) -> Int {
  last = rows.last() else return 1
  denominator(rows[..rows.size - 1]) * last.sum()
}

// How far `hundredths` falls short of a writer's exact share, where one hundredth is
// `rows.size * denominator(rows)`.
pub spec fn shortfall(rows: [List<Int>], pool: Int, writer: Int, hundredths: Int) -> Int {
  pool * numerator(rows, writer) - hundredths * (rows.size * denominator(rows))
}

// Whether these are the writers' shares of the pool, in hundredths of a percent.
pub spec fn is_split_of(shares: [Int], rows: [List<Int>], pool: Int) -> Bool {
  if shares.size != rows.size or shares.sum() != pool { return false }

  // Each is less than one hundredth away from what the method gives.
  hundredth = rows.size * denominator(rows)
  are_close = every writer, share in shares {
    -hundredth < shortfall(rows, pool, writer, share) < hundredth
  }

  // The spare hundredths go to the largest remainders, and in a tie to whoever is listed first.
  are_in_turn = every up, raised in shares {
    every down, lowered in shares {
      if shortfall(rows, pool, up, raised) < 0 <= shortfall(rows, pool, down, lowered) {
        comes_first(
          up,
          shortfall(rows, pool, up, raised - 1),
          down,
          shortfall(rows, pool, down, lowered),
        )
      }
    }
  }

  are_close and are_in_turn
}

// Whether two tables of one size give a writer the same share of any pool before rounding.
pub spec fn same_exact_share(a: [List<Int>], b: [List<Int>], writer: Int) -> Bool {
  numerator(a, writer) * denominator(b) == numerator(b, writer) * denominator(a)
}

// Whatever a writer changes their ratings to, their own exact share is the same fraction.
pub proof fn own_ratings_never_change_own_share(a: [List<Int>], b: [List<Int>], writer: Size) {
  require is_complete(a) and is_complete(b) and a.size == b.size and writer < a.size
  require every rater, row in a { rater == writer or row == b[rater] }
  claim same_exact_share(a, b, writer)
  claim exact_shares(a).parts[writer].value() * exact_shares(b).whole.value()
    == exact_shares(b).parts[writer].value() * exact_shares(a).whole.value()

  same_portions_received(a, b, writer)
}

// So the most that a writer could gain by changing them is one hundredth, from the rounding.
pub proof fn own_ratings_gain_a_hundredth_at_most(
  a: [List<Int>],
  b: [List<Int>],
  pool: Pool,
  writer: Size,
) {
  require is_complete(a) and is_complete(b) and a.size == b.size and writer < a.size
  require every rater, row in a { rater == writer or row == b[rater] }
  claim split(b, pool: pool)[writer] <= split(a, pool: pool)[writer] + 1

  own_ratings_never_change_own_share(a, b, writer)
  equal_shares_round_closely(a, split(a, pool: pool), b, split(b, pool: pool), pool, writer)
}

pub proof fn equal_shares_round_closely(
  a: [List<Int>],
  a_shares: [Int],
  b: [List<Int>],
  b_shares: [Int],
  pool: Int,
  writer: Size,
) {
  require is_split_of(a_shares, a, pool) and is_split_of(b_shares, b, pool)
  require a.size == b.size and writer < a.size and same_exact_share(a, b, writer)
  claim b_shares[writer] <= a_shares[writer] + 1

  roundings_are_close(
    pool * numerator(a, writer),
    a.size * denominator(a),
    a_shares[writer],
    pool * numerator(b, writer),
    b.size * denominator(b),
    b_shares[writer],
  )
}

proof fn same_portions_received(a: [List<Int>], b: [List<Int>], writer: Size) {
  require a.size == b.size
  require every rater, row in a {
    row == b[rater] or (row.get(writer) == 0 and b[rater].get(writer) == 0)
  }

  claim same_exact_share(a, b, writer)

  if a.size > 0 {
    same_portions_received(a[..a.size - 1], b[..b.size - 1], writer)
  }
}

// If p/q and r/s are equal, and `low` and `high` are within 1 of them, they're at most 1 apart.
proof fn roundings_are_close(p: Int, q: Int, low: Int, r: Int, s: Int, high: Int) {
  require q > 0 and s > 0 and p * s == r * q
  require p - low * q < q and -s < r - high * s
  claim high <= low + 1
}
