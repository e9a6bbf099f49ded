import math { tau }
import ./quality { Quality, recipe }
import ./tones { below, tone, tone_at }

// What each level promises: the decibels that it removes, and the share of the band that it keeps.
table promise(quality: Quality) -> (Int, F64) {
  :low    => (60, 0.80)
  :medium => (80, 0.85)
  :high   => (100, 0.90)
}

// Returns a bank's gain at one phase, for a tone and for the same tone a quarter of a cycle later.
// Both are relative to the ideal tone at that instant, so a tone that's kept gives (1, 0).
fn response(bank: Bank, table: [F32], frequency: F64, phase: Int) -> (F64, F64) {
  instant = F64(bank.center()) + F64(phase) / F64(bank.up)
  angles = List.filled_by(bank.taps, i => tau * frequency * (F64(i) - instant))
  in_step = bank.value_at(table, angles.map(angle => F32(angle.cos())), phase)
  late = bank.value_at(table, angles.map(angle => F32(angle.sin())), phase)
  (F64(in_step), F64(late))
}

// Tries the tones on the slope, between those that are kept and those that are removed. They may
// be quieter, but a gain that changes with the phase is an image, which is a tone that wasn't
// there.
fn expect_no_images(bank: Bank, table: [F32], quality: Quality) {
  (decibels, kept) = promise(quality)
  band = 0.5 * min(1.0, F64(bank.up) / F64(bank.down))
  for step in 1..=8 {
    frequency = band * (kept + (1.0 - kept) * F64(step) / 8.0)
    (gain, _) = response(bank, table, frequency, 0)
    expect gain.abs() < 1.0 + below(decibels)
    for third in 0..=3 {
      (in_step, late) = response(bank, table, frequency, (bank.up - 1) * third / 3)
      expect (in_step - gain).hypot(late) < below(decibels)
    }
  }
}

// Tries tones across the input's band, at several phases. One that's kept has to match the ideal
// tone at that instant, and one that the lower rate can't carry has to vanish.
fn expect_as_promised(bank: Bank, quality: Quality) {
  var table = List.filled(bank.table_size(), F32(0))
  bank.design(recipe(quality), edit table)
  expect_no_images(bank, table, quality)

  (decibels, kept) = promise(quality)
  band = 0.5 * min(1.0, F64(bank.up) / F64(bank.down))
  for step in 0..=20 {
    wanted = band * kept * F64(step) / 20.0
    unwanted = band + (0.5 - band) * (F64(step) / 20.0).powi(2)
    (wanted_window, unwanted_window) = (tone(wanted, bank.taps), tone(unwanted, bank.taps))
    for seventh in 0..=7 {
      phase = (bank.up - 1) * seventh / 7
      ideal = tone_at(wanted, F64(bank.center()) + F64(phase) / F64(bank.up))
      expect F64(bank.value_at(table, wanted_window, phase)).is_near(ideal, below(decibels))
      if bank.down > bank.up {
        expect F64(bank.value_at(table, unwanted_window, phase)).abs() < below(decibels)
      }
    }
  }
}

test "an exact bank keeps and removes what its level promises" {
  quality = each(Quality.all)
  (up, down) = each((2, 1), (6, 1), (1, 2), (2, 3), (10, 29), (19, 20), (20, 19))
  expect_as_promised(Bank.exact(up, down, recipe(quality)), quality)
}

test "an interpolated bank keeps and removes the same, whatever its ratio" {
  quality = each(Quality.all)
  (up, down) = each(
    (8001, 8000),
    (8000, 8001),
    (160, 441),
    (1001, 3002),
    (4_294_967_295, 1),
    (4_294_967_294, 4_294_967_295),
  )
  expect_as_promised(Bank.interpolated(up, down, recipe(quality)), quality)
}

type Few = Int where 1 <= it <= 12
type Hundredths = Int where 1 <= it < 100 * ratio_limit

test "an exact bank is as promised at any small ratio" (
  up: Few,
  step: Hundredths,
  quality: Quality,
) {
  expect_as_promised(Bank.exact(up, max(1, up * step / 100), recipe(quality)), quality)
}

test "an interpolated bank is as promised at any ratio" (
  up: Term,
  step: Hundredths,
  quality: Quality,
) {
  down = (up * step / 100).clamp(1, u32.max_value())
  expect_as_promised(Bank.interpolated(up, down, recipe(quality)), quality)
}

test "an interpolated table is small, however many phases there are" {
  expect Bank.exact(8001, 8000, recipe(:high)).table_size() == 8001 * 144
  expect Bank.interpolated(8001, 8000, recipe(:high)).table_size() == 35 * 144
  expect Bank.interpolated(8001, 16_000, recipe(:high)).table_size() == 20 * 288
}

test "rows are longer in proportion as the rate goes down" {
  expect Bank.exact(6, 1, recipe(:medium)).taps == 80
  expect Bank.exact(1, 2, recipe(:medium)).taps == 160
  expect Bank.exact(160, 441, recipe(:medium)).taps == 224
  expect Bank.exact(1000, 2999, recipe(:high)).taps == 432
}
