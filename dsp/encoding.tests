fn encoded(output: OutputEncoding, samples: [i16]) -> List<u8> {
  var bytes = List.filled(samples.size * output.width, u8(0))
  Format { input: :signed_16, channels: 1, output }.encode(samples, edit bytes)
  bytes
}

expect encoded(:signed_16, [1, -2]) == [0x01, 0x00, 0xfe, 0xff]
expect encoded(:a_law, [1000, -1000]) == [0xfa, 0x7a]
expect encoded(:mu_law, [1000, -1000]) == [0xce, 0x4e]
