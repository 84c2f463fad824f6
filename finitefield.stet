// Arithmetic in finite fields of up to 2^32 elements.

pub module

import ./src/field
import ./src/polynomial

pub type Field = field.Field
pub type FieldError = field.FieldError
pub type Polynomial = polynomial.Polynomial
