const samples: [i16] = [0, -1, 3, 4, -4, -5, 15, 16, -16, -17, 1000, -1000, 32_767, -32_768]

expect samples.map(sample => a_law_code(sample))
  == [0xd5, 0x55, 0xd5, 0xd5, 0x55, 0x55, 0xd5, 0xd4, 0x55, 0x54, 0xfa, 0x7a, 0xaa, 0x2a]

expect samples.map(sample => mu_law_code(sample))
  == [0xff, 0x7f, 0xff, 0xfe, 0x7f, 0x7e, 0xfd, 0xfd, 0x7d, 0x7d, 0xce, 0x4e, 0x80, 0x00]

expect [u8(0xd5), 0x55, 0xaa, 0x2a].map(code => a_law_level(code)) == [8, -8, 32_256, -32_256]
expect [u8(0xff), 0x7f, 0x80, 0x00].map(code => mu_law_level(code)) == [0, 0, 32_124, -32_124]

// These two lay the standard's intervals end to end, and so meet every sample and every code.
test "each A-law interval has its own code, and its level in the middle" {
  var start = 0
  for number in 0..128 {
    width = [16, 16, 32, 64, 128, 256, 512, 1024][number / 16]
    (positive, negative) = (u8(number) ^ 0xd5, u8(number) ^ 0x55)
    expect a_law_level(positive) == start + width / 2
    expect a_law_level(negative) == -a_law_level(positive)
    for sample in start..start + width {
      expect a_law_code(i16(sample)) == positive and a_law_code(i16(-1 - sample)) == negative
    }

    start += width
  }

  expect start == 32_768
}

test "so has each mu-law interval, and the top code takes the samples beyond them" {
  // The first interval lies on both sides of zero.
  var start = -4
  for number in 0..128 {
    width = [8, 16, 32, 64, 128, 256, 512, 1024][number / 16]
    (positive, negative) = (u8(0xff - number), u8(0x7f - number))
    expect mu_law_level(positive) == start + width / 2
    expect mu_law_level(negative) == -mu_law_level(positive)
    for sample in max(start, 0)..if number == 127 { 32_768 } else { start + width } {
      expect mu_law_code(i16(sample)) == positive and mu_law_code(i16(-1 - sample)) == negative
    }

    start += width
  }

  expect start == 32_636
}
