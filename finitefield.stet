// Arithmetic in finite fields of up to 2^32 elements.

pub module
