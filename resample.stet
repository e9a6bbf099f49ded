// Converts 16-bit mono audio between any two whole-number sample rates, in buffers that the caller
// provides.

import ./plan
