// Maps from a subfield into a field that contains it.

import ./arithmetic { Arithmetic }
import ./conjugates { conjugates, minimal_polynomial }
import ./digits { to_digits }
import ./element { DifferentFields, Element }
import ./field { Field }
import ./field_polynomial { FieldPolynomial }
import ./polynomial_ring { PolynomialRing }
import ./primitive { primitive_ring }
import ./splitting { one_factor }

// A map that keeps sums and products. It's the only way for an element or a polynomial to change
// fields.
pub type Embedding {
  pub readonly source: Field,
  pub readonly target: Field,
  basis: List<u32>,  // Where 1, x, x^2 and so on go. The map is linear, so that decides the rest.
  rows: List<Row>,   // The same map in echelon form, for going back.
} where basis.size == source.degree()

// A number in the source and its image. The image has the digit 1 at the pivot, which is a power of
// the prime, and the images of later rows have 0 there.
data Row { origin: u32, image: u32, pivot: Int }

// A field only fits inside one that has the same prime, and whose degree is a multiple of its own.
pub data NotASubfield { source: Field, target: Field }

NotASubfield is Shown {
  fn text(self) -> Text { "{@source} doesn't fit inside {@target}" }
}

// Finds a map from the source into the target. Between two fields of one size, that converts from
// one modulus to another.
//
// There are as many such maps as the source has degrees, one for each root of its modulus in the
// target. From a smaller field, or into a standard one, this sends x to the root that has the
// smallest number. A field is standard if it has the modulus that Field.new finds. Any other map
// sends an element to the one that has the same image in the standard field. So a chain of maps
// between fields of one size that ends where it began changes nothing.
pub fn Embedding.new(source: Field, target: Field) -> Embedding fails NotASubfield {
  claim fails == (source.prime() != target.prime() or target.degree() % source.degree() != 0)
  claim if succeeds { result.source == source and result.target == target }

  if source.prime() != target.prime() or target.degree() % source.degree() != 0 {
    fail NotASubfield { source, target }
  }

  // A prime field has only one map, since its elements are all sums of ones.
  if source.degree() == 1 { return Embedding.from_basis(source, target, [1]) }

  root = image_of_x(source, target)
  var basis = List<u32>(), power: u32 = 1
  for _ in 0..source.degree() {
    basis.push(power)
    power = target.arithmetic().multiply(power, root)
  }

  Embedding.from_basis(source, target, basis)
}

// Chooses among the roots of the source's modulus in the target, by the rule on Embedding.new.
fn image_of_x(source: Field, target: Field) -> u32 {
  if source.degree() < target.degree() { return smallest_root(source, target.arithmetic()) }

  standard = standard_arithmetic(target)
  is_standard = target.arithmetic().ring.tail == standard.ring.tail
  if is_standard { return smallest_root(source, target.arithmetic()) }

  root_by_way_of_standard(source, target, standard)
}

// A whole Field would take longer to build, for tables that aren't needed.
fn standard_arithmetic(field: Field) -> Arithmetic {
  Arithmetic.without_tables(primitive_ring(field.prime(), field.degree()))
}

fn smallest_root(source: Field, target_arithmetic: Arithmetic) -> u32 {
  roots_of_modulus(source, target_arithmetic).min() else panic("a modulus has a root")
}

// Returns the root that has the same image in the standard field as the source's x has. That image
// is the smallest root there, and the target's map takes the roots here to the ones there.
fn root_by_way_of_standard(source: Field, target: Field, standard: Arithmetic) -> u32 {
  polynomials = PolynomialRing.new(standard)
  image_of_target_x = smallest_root(target, standard)
  roots_of_modulus(source, target.arithmetic()).min_by(root => {
    coefficients = to_digits(root, target.prime(), target.degree()).map(digit => u32(digit))
    polynomials.value(coefficients, image_of_target_x)
  }) else panic("a modulus has a root")
}

// The source has to fit inside the target. Any one root's conjugates are all the others.
fn roots_of_modulus(source: Field, target_arithmetic: Arithmetic) -> List<u32> {
  // The coefficients are constants, which have the same numbers in both.
  modulus = source.modulus().coefficients.map(coefficient => u32(coefficient))
  linear_factor = one_factor(PolynomialRing.new(target_arithmetic), modulus, 1)
  conjugates(target_arithmetic, target_arithmetic.negate(linear_factor[0]), source.prime())
}

fn Embedding.from_basis(source: Field, target: Field, basis: [u32]) -> Embedding {
  prime = source.prime()
  var embedding = Embedding { source, target, basis: copy basis, rows: [] }
  for power, basis_image in basis {
    (explained, image) = embedding.eliminate(basis_image)
    origin = source.arithmetic().subtract(u32(prime.pow(power)), explained)
    place = to_digits(image, prime, target.degree()).find_where(digit => digit != 0)
      else panic("the images of a basis are independent")

    pivot = prime.pow(place)
    scale = source.arithmetic().inverse(u32(Int(image) / pivot % prime))
    embedding.rows.push(Row {
      origin: source.arithmetic().multiply(origin, scale),
      image: target.arithmetic().multiply(image, scale),
      pivot,
    })
  }

  embedding
}

// Splits a number in the target into the image of one in the source, and what's left over. Returns
// the number in the source and the leftover.
fn Embedding.eliminate(self, value: u32) -> (u32, u32) {
  var origin: u32 = 0, rest = value
  for row in @rows {
    digit = u32(Int(rest) / row.pivot % @source.prime())
    origin = @source.arithmetic().add(origin, @source.arithmetic().multiply(row.origin, digit))
    rest = @target.arithmetic().subtract(rest, @target.arithmetic().multiply(row.image, digit))
  }

  (origin, rest)
}

// Returns the element of the target that stands for this element of the source.
pub fn Embedding.apply(self, element: Element) -> Element fails DifferentFields {
  claim fails == (element.field != @source)
  claim if succeeds { result.field == @target }

  Element.of(@target, @image_of(element.value_in(@source)))
}

fn Embedding.image_of(self, value: u32) -> u32 {
  var rest = Int(value), image: u32 = 0
  for basis_image in @basis {
    coefficient = u32(rest % @source.prime())
    image = @target.arithmetic().add(image, @target.arithmetic().multiply(basis_image, coefficient))
    rest /= @source.prime()
  }

  image
}

// Undoes `apply`. Returns none for an element of the target that's outside the subfield.
pub fn Embedding.preimage(self, element: Element) -> Element? fails DifferentFields {
  claim fails == (element.field != @target)
  claim if succeeds and result is some(origin) { origin.field == @source }

  Element.of(@source, try @origin_of(element.value_in(@target)))
}

fn Embedding.origin_of(self, value: u32) -> u32? {
  (origin, rest) = @eliminate(value)
  if rest == 0 { origin } else { none }
}

// Carries a polynomial over the source to the target, coefficient by coefficient.
pub fn Embedding.apply_to_polynomial(self, polynomial: FieldPolynomial) -> FieldPolynomial
    fails DifferentFields {
  claim fails == (polynomial.field != @source)
  claim if succeeds { result.field == @target }

  FieldPolynomial.of(@target, polynomial.values_in(@source).map(value => @image_of(value)))
}

// Undoes `apply_to_polynomial`. Returns none if any coefficient is outside the subfield.
pub fn Embedding.preimage_of_polynomial(self, polynomial: FieldPolynomial) -> FieldPolynomial?
    fails DifferentFields {
  claim fails == (polynomial.field != @target)
  claim if succeeds and result is some(origin) { origin.field == @source }

  var origins = List<u32>()
  for value in polynomial.values_in(@target) { origins.push(try @origin_of(value)) }
  FieldPolynomial.of(@source, origins)
}

// The monic polynomial over the source of the lowest degree that has this element of the target as
// a root. Its coefficients are elements of the source, starting with the constant term.
pub fn Embedding.minimal_polynomial(self, element: Element) -> List<Element> fails DifferentFields {
  claim fails == (element.field != @target)

  minimal_polynomial(@target.arithmetic(), element.value_in(@target), @source.size()).map(value => {
    Element.of(@source, @origin_of(value) else panic("its coefficients are in the subfield"))
  })
}

// Returns the map that applies this one and then the next. That can differ from what Embedding.new
// finds between the same two fields, so use this to keep a tower of fields consistent.
pub fn Embedding.then(self, next: Embedding) -> Embedding fails DifferentFields {
  claim fails == (@target != next.source)
  claim if succeeds { result.source == @source and result.target == next.target }

  if @target != next.source {
    fail DifferentFields { expected: next.source, found: @target }
  }

  basis = @basis.map(image => next.image_of(image))
  Embedding.from_basis(@source, next.target, basis)
}
