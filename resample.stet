// Converts audio between any two whole-number sample rates, in buffers that the caller provides.
// Make a Plan for a pair of rates, and then for each recording a Stream if it's 16-bit mono
// samples, or a ByteStream for other encodings and more channels.

// A panic would abort the daemon, so every index, size and product has to be proved safe.
must only panic explicitly
must terminate

import ./byte_stream
import ./stream

pub type Stream = stream.Stream
pub type ByteStream = byte_stream.ByteStream
