# resample

Converts 16-bit mono audio between any two whole-number sample rates, for a program in C.
