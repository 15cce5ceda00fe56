// A token bucket, in which one token is one byte.

pub type BitsPerSecond = Int where it >= 0
pub type BurstBytes = Int where it >= 1
pub type StartBytes = Int where it >= 0
pub type Nanoseconds = Int where it >= 0

// A rate of one bit a second earns one part each nanosecond.
pub const parts_per_byte = 8_000_000_000

// `carry` is the parts earned toward the next whole token. Without it, a bucket that's refilled
// more often than it earns a byte would never gain any.
pub type Bucket {
  pub readonly rate: BitsPerSecond,
  pub readonly burst: BurstBytes,
  pub readonly tokens: Int,
  pub readonly carry: Int,
}
  claim 0 <= @tokens <= @burst
  claim 0 <= @carry < parts_per_byte and (@tokens < @burst or @carry == 0)

// All that the bucket holds, in parts.
pub spec fn Bucket.credit(self) -> Int { @tokens * parts_per_byte + @carry }

// A bucket that's given no start is full.
pub fn Bucket.new(rate: BitsPerSecond, burst: BurstBytes, start: StartBytes? = none) -> Bucket {
  proved require (start else burst) <= burst

  Bucket { rate, burst, tokens: start else burst, carry: 0 }
}

pub fn Bucket.refill(edit self, elapsed: Nanoseconds) {
  claim never panics
  claim @rate == old @rate and @burst == old @burst

  // Rounding to whole bytes neither loses nor invents anything.
  claim @credit() == min((old self).credit() + @rate * elapsed, @burst * parts_per_byte)

  parts = i128(@rate) * elapsed + @carry
  earned = parts / parts_per_byte
  if earned >= @burst - @tokens {
    @tokens = @burst
    @carry = 0
  } else {
    @tokens += Int(earned)
    @carry = Int(parts % parts_per_byte)
  }
}

pub fn Bucket.spend(edit self, bytes: Int) {
  proved require 0 <= bytes <= @tokens

  @tokens -= bytes
}
