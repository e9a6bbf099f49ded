// What a whole recording in bytes converts to. The claims on a ByteStream are in these terms, which
// don't depend on how anything is cut into buffers.

import ./dsp/decoding { reads_as, value_in }
import ./dsp/encoding { Format }
import ./plan { Plan }
import ./recording { Recording }

pub spec data ByteRecording { bytes: List<u8> }

// Says that these are the recording's bytes from number `first` on.
pub spec fn ByteRecording.has(self, first: Int, bytes: [u8]) -> Bool {
  0 <= first <= @bytes.size - bytes.size and @bytes[first..first + bytes.size] == bytes
}

// Returns the values of its whole frames.
pub spec fn ByteRecording.decoded(self, format: Format) -> Recording {
  opaque

  claim result.samples.size == @bytes.size / format.frame_size()

  frames = range_list(0, @bytes.size / format.frame_size())
  Recording { samples: frames.map(n => value_in(format, @bytes, n)) }
}

// Says that these are the output's bytes from number `first` on, and how many of their samples are
// clamped.
pub spec fn ByteRecording.gives(
  self,
  format: Format,
  plan: Plan,
  workspace: [F32],
  first: Int,
  bytes: [u8],
  clamped: Int,
) -> Bool {
  recording = @decoded(format)
  width = format.output.width
  workspace.size >= plan.workspace_size()
    and first >= 0
    and clamped
      == recording.clamped(plan, workspace, (first + bytes.size) / width)
        - recording.clamped(plan, workspace, first / width)
    and every i in 0..bytes.size { bytes[i] == @output(format, plan, workspace, first + i) }
}

// Returns byte number `at` of the output.
pub spec fn ByteRecording.output(
  self,
  format: Format,
  plan: Plan,
  workspace: [F32],
  at: Int,
) -> u8 {
  opaque

  require workspace.size >= plan.workspace_size(), at >= 0

  width = format.output.width
  format.byte_of(i16(@decoded(format).output(plan, workspace, at / width)), at % width)
}

// A sample of 0 is written as the idle code.
pub proof fn zero_is_idle(format: Format, index: Int) {
  claim format.byte_of(0, index) == match format.output {
    :a_law => 0xd5
    :mu_law => 0xff
    else => 0
  }
}

// Values that are read from the start of a frame on are the recording's.
pub proof fn decoding_is_right(
  recording: ByteRecording,
  format: Format,
  first: Int,
  bytes: [u8],
  values: [F32],
) {
  require first >= 0,
    recording.has(first * format.frame_size(), bytes),
    reads_as(format, bytes, values)
  claim recording.decoded(format).has(first, values)
}

// The right samples are written as the right bytes.
pub proof fn encoding_is_right(
  recording: ByteRecording,
  format: Format,
  plan: Plan,
  workspace: [F32],
  first: Int,
  samples: [i16],
  bytes: [u8],
  clamped: Int,
) {
  require recording.decoded(format).gives(plan, workspace, first, samples, clamped)
  require format.writes_as(samples, bytes)
  claim recording.gives(format, plan, workspace, first * format.output.width, bytes, clamped)
}
