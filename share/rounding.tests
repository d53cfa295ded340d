fn round(parts: [Int]) -> List<Int> {
  ExactShares { parts: parts.map(Integer.from_int), whole: Integer.from_int(parts.sum()) }.rounded(
    whole_song
  )
}

test "shares that come out even are left alone" {
  expect round([4, 3, 2, 1, 0]) == [4000, 3000, 2000, 1000, 0]
}

test "spare hundredths go to the largest remainders, and not to the largest shares" {
  expect round([4, 2, 1]) == [5714, 2857, 1429]  // 5714.29, 2857.14 and 1428.57
}

test "a tie goes to whoever comes first, but never to someone whose share is nothing" {
  expect round([0, 1, 1, 1, 1, 1, 1]) == [0, 1667, 1667, 1667, 1667, 1666, 1666]
}

expect percent(0) == "0.00%" and percent(905) == "9.05%" and percent(whole_song) == "100.00%"
