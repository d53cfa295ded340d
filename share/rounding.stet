// Rounds exact shares to hundredths of a percent, by the method of largest remainders.
import big { Integer }

// One hundred percent, in hundredths of a percent.
pub const whole_song = 10_000

// How much of a song the ratings divide, in hundredths of a percent.
pub type Pool = Int where 0 < it <= whole_song

// Writer number i has exactly `parts[i] / whole` of the pool. The numbers outgrow an Int once a
// song has about seven writers.
pub data ExactShares { parts: List<Integer>, whole: Integer }

pub spec fn total(numbers: [Integer]) -> Int { numbers.sum(number => number.value()) }

pub spec fn ExactShares.cover_the_pool(self) -> Bool {
  @whole.value() > 0
    and total(@parts) == @whole.value()
    and (every part in @parts { part.value() >= 0 })
}

// How far `hundredths` falls short of a writer's exact share, where `whole` is one hundredth.
pub spec fn ExactShares.shortfall(self, pool: Int, writer: Int, hundredths: Int) -> Int {
  pool * @parts[writer].value() - hundredths * @whole.value()
}

// Whether a spare hundredth would go to one writer before another, given what each of them loses by
// being rounded down.
pub spec fn comes_first(writer: Int, remainder: Int, other: Int, other_remainder: Int) -> Bool {
  remainder > other_remainder or (remainder == other_remainder and writer < other)
}

// Rounds each share down, and gives each hundredth that's left to the writer who is furthest short.
// In a tie, that's the one who comes first.
pub fn ExactShares.rounded(self, pool: Pool) -> List<Int> {
  proved require @cover_the_pool()
  claim result.size == @parts.size and result.sum() == pool

  // Nobody gains or loses as much as one hundredth.
  claim every i, share in result {
    -@whole.value() < @shortfall(pool, i, share) < @whole.value()
  }

  // Everyone who is rounded up comes before everyone who isn't.
  claim every up in 0..result.size {
    every down in 0..result.size {
      if @shortfall(pool, up, result[up]) < 0 <= @shortfall(pool, down, result[down]) {
        comes_first(
          up,
          @shortfall(pool, up, result[up] - 1),
          down,
          @shortfall(pool, down, result[down]),
        )
      }
    }
  }

  var shares = List<Int>(), shortfalls = List<Integer>()
  for done, part in @parts {
    invariant shares.size == done and shortfalls.size == done
    invariant every i, short in shortfalls {
      short.value() == @shortfall(pool, i, shares[i]) and 0 <= short.value() < @whole.value()
    }

    invariant total(shortfalls) == pool * total(@parts[..done]) - shares.sum() * @whole.value()

    division = part.mul_int(pool).div_rem_floor(@whole) else panic("the whole isn't 0")
    shares.push(division.quotient.to_int() else panic("no part is more than the whole"))
    shortfalls.push(division.remainder)
  }

  while shares.sum() < pool {
    invariant shares.size == @parts.size and shortfalls.size == @parts.size
    invariant every i, short in shortfalls {
      short.value() == @shortfall(pool, i, shares[i])
        and -@whole.value() < short.value() < @whole.value()
    }

    invariant every up, over in shortfalls {
      every down, short in shortfalls {
        if over.value() < 0 <= short.value() {
          comes_first(up, over.value() + @whole.value(), down, short.value())
        }
      }
    }

    invariant shares.sum() <= pool and (every share in shares { share >= 0 })
    invariant total(shortfalls) == (pool - shares.sum()) * @whole.value()

    neediest = position_of_largest(shortfalls)
    shares[neediest] += 1
    shortfalls[neediest] = shortfalls[neediest].sub(@whole)
  }

  shares
}

fn position_of_largest(numbers: [Integer]) -> Size {
  require not numbers.is_empty()
  claim result < numbers.size
  claim every number in numbers { number.value() <= numbers[result].value() }
  claim every earlier in 0..result { numbers[earlier].value() < numbers[result].value() }

  var best: Size = 0
  for i, number in numbers {
    if number.compare(numbers[best]) > 0 { best = i }
  }

  best
}

// Writes hundredths of a percent as "12.50%".
pub fn percent(hundredths: Int) -> Text { "{hundredths / 100}.{(hundredths % 100).zero_pad(2)}%" }
