// Tells silence from sound, on its way through the filters.
//
// A filter can give exactly zero for sound: where a tone cancels or crosses zero, or is so faint
// that it underflows. So only plus zero is silence, and a zero that comes from sound is made minus
// zero. The sign changes no sum but a zero's, and it stays with the sample however the input is
// cut.

import masks

// Says that the `width` values from `start` on are all silence.
pub spec fn is_silent_at(values: [F32], start: Int, width: Int) -> Bool {
  0 <= start
    and start + width <= values.size
    and every i in start..start + width { identical(values[i], F32(0)) }
}

pub inline fn is_silence(value: F32) -> Bool {
  claim result == identical(value, F32(0))

  value.bits() == 0
}

pub inline fn is_all_silence(values: [F32]) -> Bool {
  claim result == is_silent_at(values, 0, values.size)

  values.all(is_silence)
}

// Returns the same number, as sound.
pub inline fn as_sound(value: F32) -> F32 {
  if value == 0.0 { -0.0 } else { value }
}

pub simd fn make_sound(edit values: [F32]) {
  claim every i in 0..values.size { identical(values[i], as_sound((old values)[i])) }

  for edit value in values { value = as_sound(value) }
}

// The values that are searched side by side. Sparse sound is slow to search one value at a time,
// since the processor can't guess where the search will stop.
pub const group_size = 32

type Margin = i32 where 0 <= it <= group_size

// How many values are silence at each end of a group. Both are its size if it's all silence.
pub data Margins { leading: Margin, trailing: Margin }

// Says that these are the margins of the group from `start` on.
pub spec fn Margins.are_of(self, values: [F32], start: Int) -> Bool {
  end = start + group_size
  0 <= start
    and end <= values.size
    and is_silent_at(values, start, @leading)
    and is_silent_at(values, end - @trailing, @trailing)
    and (@leading == group_size or not is_silence(values[start + @leading]))
    and (@trailing == group_size or not is_silence(values[end - @trailing - 1]))
}

pub inline fn margins_at(values: [F32], start: Size) -> Margins {
  require start + group_size <= values.size
  claim result.are_of(values, start)

  sound = masks.bitmask_x32(k => not is_silence(values[start + k]))
  Margins { leading: i32(sound.trailing_zeros()), trailing: i32(sound.leading_zeros()) }
}

// Returns where the silence at the end of the values starts.
inline fn end_of_sound(values: [F32]) -> Size {
  claim result <= values.size and is_silent_at(values, result, values.size - result)
  claim result == 0 or not is_silence(values[result - 1])

  // Ordinary sound needs no search.
  if values.last() is some(last) and not is_silence(last) { return values.size }

  var end: Size = values.size
  while end >= group_size {
    invariant end <= values.size and is_silent_at(values, end, values.size - end)

    decreases end

    silent = margins_at(values, end - group_size).trailing
    if silent < group_size { return end - silent }
    end -= group_size
  }

  if values[..end].find_last_where(value => not is_silence(value)) is some(at) { at + 1 } else { 0 }
}

// Some silence in a row, from `start` up to but not including `end`.
pub data Pause { start: Size, end: Size }

// Returns the first pause from `from` on that can hold a window of `width` values, to its end. If
// there's none, it returns an empty one at the end of the values.
pub simd fn next_pause(values: [F32], from: Size, width: Size) -> Pause {
  require from <= values.size, width > 0
  claim from <= result.start <= result.end <= values.size
  claim result.start == values.size or result.end - result.start >= width
  claim is_silent_at(values, result.start, result.end - result.start)
  claim result.end == values.size or not is_silence(values[result.end])
  claim every earlier in from..result.start { not is_silent_at(values, earlier, width) }

  var start = from
  while start + width <= values.size {
    decreases values.size - start

    // By looking from the window's end, this gets through sound in one step for each window.
    skipped = end_of_sound(values[start..start + width])
    if skipped > 0 {
      start += skipped
    } else {
      rest = values[start + width..]
      more = rest.find_where(value => not is_silence(value)) else rest.size
      return Pause { start, end: start + width + more }
    }
  }

  Pause { start: values.size, end: values.size }
}
