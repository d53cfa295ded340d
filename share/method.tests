import random

test "each portion is divided in proportion, whatever scale its writer used" {
  rows: List<List<Int>> = [
    [0, 50, 30, 20],   // 12.5, 7.5 and 5
    [3, 0, 1, 1],      // 15, 5 and 5
    [100, 100, 0, 0],  // 12.5, 12.5 and 0
    [70, 20, 10, 0],   // 17.5, 5 and 2.5
  ]
  expect split(rows) == [4500, 3000, 1500, 1000]
}

test "equal ratings give equal shares, as nearly as hundredths allow" {
  expect split(rows_of(4, () => 50)) == [2500, 2500, 2500, 2500]
  expect split(rows_of(6, () => 50)) == [1667, 1667, 1667, 1667, 1666, 1666]
  expect split(rows_of(100, () => 97)) == List.filled(100, 100)
}

test "a smaller pool is divided in the same way, and rounded once" {
  rows: List<List<Int>> = [[0, 100, 0, 0], [50, 0, 50, 50], [50, 50, 0, 50], [50, 50, 50, 0]]
  expect split(rows, pool: 8750) == [2188, 3646, 1458, 1458]  // 2187.5, 3645.83 and 1458.33 twice
  expect split(rows_of(4, () => 50), pool: 1) == [1, 0, 0, 0]
}

test "the most that anyone can get is every portion but their own" {
  rows: List<List<Int>> = [[0, 1, 0, 0], [1, 0, 0, 0], [1, 0, 0, 0], [1, 0, 0, 0]]
  expect split(rows) == [7500, 2500, 0, 0]
}

test "a row that's short, empty, negative or generous to its own writer isn't complete" {
  var rows = rows_of(4, () => 1)
  expect is_complete(rows) and not is_complete([])
  bad_rows: List<List<Int>> = [[0, 1, 1], [0, 0, 0, 0], [0, -1, 2, 2], [1, 1, 1, 1]]
  rows[0] = bad_rows[each(0..4)]
  expect not is_complete(rows)
}

test "shares agree with the same sum in floating point" (seed: u64) {
  var rng = random.new(seed)
  count = 4 + rng.below(27)
  rows = rows_of(count, () => 1 + rng.below(100))
  pool = each(whole_song, 1 + rng.below(whole_song))
  for writer, share in split(rows, pool: pool) {
    var portions = 0.0
    for row in rows { portions += F64(row[writer]) / F64(row.sum()) }
    expect (F64(share) - F64(pool) * portions / F64(count)).abs() < 1.0
  }
}

fn rows_of(count: Int, next_rating: fn() -> Int) -> List<List<Int>> {
  List.filled_by(count, rater => {
    List.filled_by(count, writer => if writer == rater { 0 } else { next_rating() })
  })
}
