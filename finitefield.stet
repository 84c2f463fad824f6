// Arithmetic in finite fields of up to 2^32 elements. Start with Field.new, and see README.md for
// an example. The types are defined in src/.

pub module

import ./src/element
import ./src/embedding
import ./src/field
import ./src/field_polynomial
import ./src/modulus
import ./src/polynomial
import ./src/public_laws  // Nothing calls these, but `stet add` only copies what's imported.

pub type Field = field.Field
pub type Element = element.Element
pub type Elements = field.Elements
pub type Embedding = embedding.Embedding
pub type Polynomial = polynomial.Polynomial
pub type FieldPolynomial = field_polynomial.FieldPolynomial
pub type Root = field_polynomial.Root
pub type Factor = field_polynomial.Factor

// The ways that a call can fail.
pub type FieldError = field.FieldError
pub type Factorization = modulus.Factorization
pub type OutOfRange = field.OutOfRange
pub type DifferentFields = element.DifferentFields
pub type DivisionByZero = element.DivisionByZero
pub type NotASubfield = embedding.NotASubfield
pub type RepeatedX = field_polynomial.RepeatedX
pub type ZeroPolynomial = field_polynomial.ZeroPolynomial
