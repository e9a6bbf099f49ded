import codec
import ./dsp/encoding { float_bytes, widened }
import ./dsp/quality { Quality }
import ./plan { ample_workspace, enough_history }

// What the output holds before each call. A call has to leave it past what it produces.
const unwritten: u8 = 0xa5

// A byte stream with its buffers, as a daemon would keep them.
type Call { workspace: List<F32>, history: List<F32>, stream: ByteStream, heard: List<u8> = [] }

fn Call.new(
  input: Encoding,
  channels: Channels = 1,
  output: Encoding = :signed_16,
  rates: (u32, u32) = (8000, 8000),
  quality: Quality = :high,
) -> Call {
  // Neither buffer has to be cleared first.
  var workspace = List.filled(ample_workspace, F32.nan())
  var history = List.filled(enough_history, F32.nan())
  plan = Plan.new(rates.0, rates.1, Int(quality), edit workspace)
  workspace.truncate(plan.workspace_size())
  history.truncate(plan.history_size())
  stream = ByteStream.new(plan, edit history, Int(input), channels, Int(output))
  Call { workspace, history, stream }
}

fn Call.offer(edit self, input: [u8], room: Size) -> Progress {
  var output = List.filled(room, unwritten)
  progress = @stream.convert(@workspace, edit @history, input, edit output)
  @hear(output, progress)
  progress
}

fn Call.hear(edit self, output: [u8], progress: Progress) {
  @heard.extend(output[..progress.produced])
  expect output[progress.produced..].all(byte => byte == unwritten)
}

fn Call.is_full(self, room: Size, progress: Progress) -> Bool {
  room - progress.produced < @stream.format().output.width
}

// Converts all of the input, in the way that `convert` asks for.
fn Call.play(edit self, input: [u8], room: Size = 3000) {
  var at = 0
  loop {
    progress = @offer(input[at..], room)
    at += progress.consumed
    if not @is_full(room, progress) { break }
  }

  expect at == input.size
}

fn Call.hang_up(edit self, room: Size = 3000) {
  loop {
    var output = List.filled(room, unwritten)
    progress = @stream.finish(@workspace, edit @history, edit output)
    @hear(output, progress)
    if not @is_full(room, progress) { return }
  }
}

// Returns the call as it is after a whole recording.
fn Call.after(self, input: [u8]) -> Call {
  var call = self
  call.play(input)
  call.hang_up()
  call
}

fn Call.samples(self) -> List<i16> { @heard.load_le16s(bits => i16.wrap(bits)) }

fn hex(text: Str) -> List<u8> { codec.from_hex(text.replace(" ", "")) else panic("it's hex") }

test "each encoding is read at its own level" {
  (encoding, bytes, samples) = each(
    (Encoding.unsigned_8, "00 80 FF", [i16(-32_768), 0, 32_512].list()),
    (:a_law, "D5 55 AA 2A", [8, -8, 32_256, -32_256]),
    (:mu_law, "FF 7F 80 00", [0, 0, 32_124, -32_124]),
    (:signed_24, "00 01 00 00 00 80", [1, -32_768]),
    (:signed_32, "00 00 FF 7F", [32_767]),
  )

  call = Call(encoding).after(hex(bytes))
  expect call.samples() == samples and call.stream.totals().clamped == 0
}

test "stereo frames give their means, and the counts are in bytes" {
  frames = widened([1000, 3000, 32_767, 32_767, -32_768, -32_768, 5, -5], :signed_16)
  call = Call(:signed_16, 2).after(frames)
  expect call.samples() == [2000, 32_767, -32_768, 0]
  expect call.stream.totals() == Progress { consumed: 16, produced: 8, clamped: 0 }
}

test "a sample is written as the code of its interval, and the top code isn't counted" {
  (output, codes) = each(
    (Encoding.a_law, "D5 55 D5 D5 55 55 D5 D4 55 54 FA 7A AA 2A"),
    (:mu_law, "FF 7F FF FE 7F 7E FD FD 7D 7D CE 4E 80 00"),
  )

  samples = [i16(0), -1, 3, 4, -4, -5, 15, 16, -16, -17, 1000, -1000, 32_767, -32_768]
  call = Call(:signed_16, 1, output).after(widened(samples, :signed_16))
  expect call.heard == hex(codes) and call.stream.totals().clamped == 0
}

test "every code comes back unchanged, except for mu-law's negative zero" {
  codes = List.filled_by(256, i => u8(i))
  expect Call(:a_law, 1, :a_law).after(codes).heard == codes
  expect Call(:mu_law, 1, :mu_law).after(codes).heard
    == codes.map(code => if code == 0x7f { 0xff } else { code })
}

test "floats past full scale are clamped and counted" {
  call = Call(:float_32).after(float_bytes([0.5, -1.0, 1.0, 1.5, F32.nan(), -F32.infinity()]))
  expect call.samples() == [16_384, -32_768, 32_767, 32_767, 0, -32_768]
  expect call.stream.totals().clamped == 3
}

test "each float is limited before the channels are averaged, and clamped only after" {
  endless = F32.infinity()
  frames = float_bytes([1.5, -0.5, endless, -15.5, F32.nan(), 0.5, endless, -endless])
  call = Call(:float_32, 2).after(frames)
  expect call.samples() == [16_384, 8192, 8192, 0] and call.stream.totals().clamped == 0
}

test "an output sample is never split" {
  input = widened([1, -2, 3], :signed_16)
  var call = Call(:signed_16)
  first = call.offer(input, 5)
  expect call.heard == hex("01 00 FE FF")
  _ = call.offer(input[first.consumed..], 5)
  expect call.heard == hex("01 00 FE FF 03 00")
}
