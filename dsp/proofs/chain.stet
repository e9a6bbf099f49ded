// Ties a chain's history and output to the model's signal.

part of chain

// Says that the chain has been given a signal up to this place, and its history holds what it
// still needs of that.
pub spec fn Chain.has_reached(self, place: Place, history: [F32]) -> Bool {
  opaque

  line = line_size(@stage.bank)
  halved = place.down(@cascade.stages)
  history.size >= line
    and @cascade.has_reached(place, history[line..])
    and @stage.is_on(halved.signal, history[..line])
    and @stage.next() == halved.next
}

// Says that the chain has been given all of a recording, and since then only silence. `signal` is
// the recording at the last stage's rate.
pub spec fn Chain.has_passed(self, signal: Signal, history: [F32]) -> Bool {
  if signal.halvings < @cascade.stages { return false }
  place = @tail_place(signal)
  place.next >= place.signal.end() and @has_reached(place, history)
}

// While there are halvings, the first is at the very end of its input.
spec fn Chain.tail_place(self, signal: Signal) -> Place {
  input = Signal { ..signal, halvings: max(signal.halvings - @cascade.stages, 0) }
  Place { signal: input, next: if @cascade.stages > 0 { input.end() } else { @stage.next() } }
}

// Says that the output so far in this call is the model's, if `signal` is the last stage's input.
pub spec fn Chain.gave(
  self,
  signal: Signal,
  workspace: [F32],
  output: [i16],
  progress: Progress,
) -> Bool {
  opaque

  bank = @stage.bank
  first = @stage.made - progress.produced
  workspace.size >= bank.table_size()
    and output.size >= progress.produced
    and signal.gives(
      bank,
      workspace[..bank.table_size()],
      first,
      output[..progress.produced],
      progress.clamped,
    )
}
