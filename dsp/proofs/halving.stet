// Ties the halvings' histories and counters to a place in the model's signal.

part of halving

// How far a stage has got in its input, as the number of the next sample that it will be given.
pub spec data Place { signal: Signal, next: Int }

pub spec fn Place.after(self, count: Int) -> Place { Place { ..self, next: @next + count } }

// Says that these samples come next.
pub spec fn Place.is_before<Sample: Number>(self, samples: [Sample]) -> Bool {
  every i in 0..samples.size { identical(F32(samples[i]), @signal.at(@next + i)) }
}

// Returns how far a stage's output has got, if its input is here.
pub spec fn Place.halved(self) -> Place {
  Place { signal: @signal.halved(1), next: (@next - lead_in).floor_div(2) }
}

// Returns how far the output of this many stages has got.
pub spec fn Place.down(self, stages: Int) -> Place {
  claim identical(result.signal, @signal.halved(max(stages, 0)))

  if stages <= 0 { self } else { @down(stages - 1).halved() }
}

proof fn down_from_first(place: Place, stages: Int) {
  require stages >= 0

  about place.halved().down(stages)
  claim identical(place.halved().down(stages), place.down(stages + 1))
}

// Says that a stage's history is the samples just before this place.
spec fn Place.is_after(self, history: [F32], stage: Int) -> Bool {
  0 <= stage
    and (stage + 1) * stage_history <= history.size
    and @signal.has(
      history[stage * stage_history..(stage + 1) * stage_history],
      @next - stage_history,
    )
}

// Says that the cascade has been given a signal up to this place.
pub spec fn Cascade.has_reached(self, place: Place, history: [F32]) -> Bool {
  opaque

  @pending == (place.next + lead_in).floor_mod(1 << @stages)
    and every stage in 0..@stages { place.down(@stages - 1 - stage).is_after(history, stage) }
}

// A new cascade is at the start of any recording, and its delay is exactly what `delay` says.
pub proof fn starts_in_silence(stages: Count, history: [F32], signal: Signal) {
  require signal.halvings == 0, history.size >= stages * stage_history
  require every i in 0..stages * stage_history { identical(history[i], F32(0)) }

  spec place = Place { signal, next: 0 }
  claim Cascade.new(stages).has_reached(place, history)
  claim identical(place.down(stages), Place { signal: signal.halved(stages), next: -delay(stages) })
  claim signal.halved(stages).start() == -delay(stages)

  prove every n in 0..=stages {
    identical(place.down(n), Place { signal: signal.halved(n), next: signal.halved(n).start() })
  }

  prove every n in 0..=stages { signal.halved(n).start() == (lead_in >> n) - lead_in }
}

// The samples that a stage's output is worked out from.
spec fn window(input: [F32], odd: Int, output: Int) -> [F32] {
  require 0 <= odd <= 1, 0 <= output < (input.size - stage_history + odd) / 2

  from = 2 * output + 1 - odd
  input[from..=from + stage_history]
}

// The same, in input that starts with the first output's window.
spec fn window_of(input: [F32], output: Int) -> [F32] {
  require 0 <= output, 2 * output + window_size <= input.size

  input[2 * output..2 * output + window_size]
}
