fn emptied(rate: BitsPerSecond, burst: BurstBytes) -> Bucket {
  var bucket = Bucket(rate, burst)
  bucket.spend(burst)
  bucket
}

test "a token arrives on the nanosecond that it's due" {
  var bucket = emptied(8_000, 10)  // a byte each millisecond
  bucket.refill(999_999)
  expect bucket.tokens == 0
  bucket.refill(1)
  expect bucket.tokens == 1
}

test "a full bucket saves up nothing, not even part of a byte" {
  var bucket = emptied(8_000, 10)
  bucket.refill(10_999_999)
  expect bucket.tokens == 10
  bucket.spend(10)
  bucket.refill(999_999)
  expect bucket.tokens == 0
}

test "the highest rate for the longest time just fills the bucket" {
  var bucket = emptied(Int.max_value(), Int.max_value())
  bucket.refill(Int.max_value())
  expect bucket.tokens == Int.max_value()
}

test "many short refills equal one long one" (rate: u32, burst: BurstBytes, gaps: List<u32>) {
  var often = emptied(rate, burst), once = emptied(rate, burst)
  for gap in gaps { often.refill(gap) }
  once.refill(gaps.sum(gap => Int(gap)))
  expect often == once
}
