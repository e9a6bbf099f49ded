type Cut = Int where 0 <= it <= 70
type Room = Int where 0 <= it <= 5

test "however the input is cut, a reader gives each whole frame, and keeps the rest" (
  format: Format,
  input: [u8; 200],
  cuts: List<(Cut, Room)>,
) {
  var reader = Reader.new(format), at = 0, found = List<F32>()
  for (size, room) in cuts + List.filled(200, (Cut(70), Room(5))) {
    var values = List.filled(room, F32.nan())
    reading = reader.read(input[at..].first_items(size), edit values)
    at += reading.bytes
    found.extend(values[..reading.frames])
  }

  expect at == 200 and reader.held == 200 % format.frame_size()
  expect found
    == input[..200 - reader.held].chunks(format.frame_size()).map(frame => value_of(format, frame))
}

test "with no room, a reader takes bytes only if they complete no frame" {
  var reader = Reader.new(Format { input: :signed_24, channels: 1, output: :a_law })
  var values = [F32(0); 1]
  expect reader.read([0, 1], edit values[..0]) == Reading { bytes: 2, frames: 0 }
  expect reader.read([0], edit values[..0]) == Reading { bytes: 0, frames: 0 }
  expect reader.read([0], edit values) == Reading { bytes: 1, frames: 1 } and values == [1.0]
}
