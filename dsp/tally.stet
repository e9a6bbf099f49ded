// Counts of samples or bytes over a stream's whole life.

pub type Tally = Int where it >= 0

// This is the library's only panic. Even at 192 kHz in eight channels of floats, it's over
// 40,000 years of audio away.
pub fn add(tally: Tally, more: Tally) -> Tally {
  claim result == tally + more

  tally.checked_add(more) else panic("a stream has fewer than 2^63 samples or bytes")
}
