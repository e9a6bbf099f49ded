// How much a conversion keeps and removes. Each level removes every tone above half the lower rate,
// and keeps those up to some share of that.
//
// - low: removes by 60 dB, and keeps 80%.
// - medium: removes by 80 dB, and keeps 85%, which at 8 kHz is the whole telephone band.
// - high: removes by 100 dB, and keeps 90%.
pub type Quality = low | medium | high

// A filter's length, in samples of the lower rate.
pub type Span = Int where 48 <= it <= 144

pub type Segments = Int where 1 <= it <= 32

// What the last stage's filter is designed from.
pub data Recipe {
  // The share of the lower rate's band that's kept.
  kept: F64,
  span: Span,
  // The shape of the Kaiser window.
  beta: F64,
  // How many parts a sample of the lower rate is cut into, if the phases are interpolated.
  segments: Segments,
}

// Each has about 10 dB in hand, since a tone and its image can leak to the same place.
pub table recipe(quality: Quality) -> Recipe {
  :low    => Recipe { kept: 0.80, span: 48, beta: 7.3, segments: 8 }
  :medium => Recipe { kept: 0.85, span: 80, beta: 9.3, segments: 16 }
  :high   => Recipe { kept: 0.90, span: 144, beta: 11.2, segments: 32 }
}
