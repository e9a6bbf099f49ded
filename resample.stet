// Converts audio between any two whole-number sample rates, in buffers that the caller provides.
// Make a Plan for a pair of rates, and then for each recording a Stream if it's 16-bit mono
// samples, or a ByteStream for other encodings and more channels.

// A panic would abort the daemon, so every index, size and product has to be proved safe.
must only panic explicitly
must terminate

import ./byte_stream
import ./dsp/encoding { Encoding }
import ./stream

// This file has to export something itself. Otherwise Stet takes it for a module that others may
// use in other ways, and adds a caveat to most of the claims in the C header.

// An input's encodings are the numbers from 0 up to this one.
export const highest_input_encoding: Encoding = :float_32

// An output's encodings are the numbers from 0 up to this one.
export const highest_output_encoding: Encoding = :mu_law

pub type Stream = stream.Stream
pub type ByteStream = byte_stream.ByteStream
