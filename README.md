# finitefield
Arithmetic in finite fields of up to 2^32 elements, as a Stet package.
