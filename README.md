# finitefield
Arithmetic in finite fields of up to 2^32 elements, and on polynomials over them, for error-correcting codes and experiment designs. Name a prime and a degree, and optionally the polynomial that products are reduced by and the generator. The package checks or finds each of those, and builds lookup tables if the field has at most 65,536 elements.

Add it to a Stet program with `stet add PATH/TO/THIS/FOLDER local/finitefield`, and then:

```stet
import local/finitefield { Embedding, Field, Polynomial }

fn main() {
  // The field of AES. Field.new(2, 8) would find a polynomial by itself.
  field = Field.new(2, 8, Polynomial.from_bits(0x11b))
  a = field.element(0x53)
  Console.print("{a.inverse()} {a.times(a.inverse())}")  // 202 1
  Console.print("{a.minimal_polynomial()}")  // x^8 + x^6 + x^5 + x^4 + x^2 + x + 1
  if a.log() is some(log) { Console.print("{field.generator()}^{log} = {a}") }  // 3^48 = 83
  if a.square_root() is some(root) { Console.print("{root.power(2)}") }  // 83

  // An element of GF(16) has to be mapped into the field before it can be used there.
  subfield = Field.new(2, 4)
  map = Embedding.new(subfield, field)
  Console.print("{map.apply(subfield.element(2)).plus(a)}")  // 15

  // Coefficients start with the constant term, so this is x^2 + 1.
  _ = Field.new(5, 2, Polynomial.new([1, 0, 1])) catch :reducible(evidence) {
    Console.print("{evidence}")  // x^2 + 1 = (x + 2)(x + 3) modulo 5
    return
  }
}
```

This computes a message's Reed-Solomon check bytes, as a QR code does:

```stet
import codec
import local/finitefield { Field, FieldPolynomial, Polynomial }

fn check_bytes(field: Field, message: [u8], count: Size) -> List<u8> {
  roots = List.filled_by(count, i => field.generator().power(i))
  generator = FieldPolynomial.from_roots(field, roots)

  // The first byte is the highest coefficient, and the check bytes will take the lowest places.
  coefficients = List.filled(count, field.zero()) + message.reversed().map(b => field.element(b))
  (_, remainder) = FieldPolynomial.new(field, coefficients).divided_by(generator)

  // A polynomial drops its leading zeros, but the code needs all of its check bytes.
  var bytes = remainder.coefficients().map(coefficient => u8(coefficient.number()))
  bytes.grow_to(count, 0)
  bytes.reversed()
}

fn main() {
  field = Field.new(2, 8, Polynomial.from_bits(0x11d))
  message: List<u8> = [32, 91, 11, 120, 209, 114, 220, 77, 67, 64, 236, 17, 236, 17, 236, 17]
  Console.print(codec.hex(check_bytes(field, message, 10)))  // c4232777ebd7e7e25d17
  Console.print(codec.hex(check_bytes(field, [3, 7], 2)))  // 0004
}
```

If a standard or a table uses another generator, give its number. Logarithms are then to that base:

```stet
import local/finitefield { Embedding, Field, Polynomial }

fn main() {
  // The CCSDS Reed-Solomon code uses x^11, whose number is 173.
  ccsds = Field.new(2, 8, Polynomial.from_bits(0x187), generator: 173)
  if ccsds.element(2).log() is some(log) { Console.print("{ccsds.generator()}^{log}") }  // 173^116

  // The polynomial can still be left out.
  field = Field.new(7, generator: 5)
  Console.print("{field}")  // GF(7) modulo x + 4 with generator 5

  // That's another field than GF(7) with the package's generator, so it takes a map to reach it.
  usual = Field.new(7)
  Console.print("{Embedding.new(usual, field).apply(usual.element(2)).plus(field.one())}")  // 3
}
```

demo/main.stet repairs a damaged message with a Reed-Solomon code, and prints orthogonal Latin squares. Build it with `stet build demo/main.stet -o tmp/demo`.

## The calls
An element is a polynomial in x, and its *number* has those coefficients as digits in base prime. So each byte is an element of GF(2^8), and in GF(3^2) the number 7 is 2x + 1. An element prints as its number. A `?` marks a result that can be none.

| Field | |
|-|-|
| `Field.new(prime, degree = 1, modulus = none, generator = none)` | Builds a field, or fails with a `FieldError`. Its case `:reducible(evidence)` has `evidence.factor` and `evidence.cofactor`. A generator gets `:generator_out_of_range(number)` if no element has that number, and `:not_a_generator(number)` if its powers miss a nonzero element. |
| `prime()`, `degree()`, `size()`, `modulus()` | Describe the field. |
| `element(number)` | Fails with `OutOfRange` unless the number is from 0 to `size() - 1`. |
| `zero()`, `one()`, `from_integer(n)` | The last is the sum of n ones, and n may be negative. |
| `generator()` | The element that was chosen, or else the first whose powers reach every nonzero one. |
| `elements()` | An iterator over them all, by number. |

| Element | |
|-|-|
| `field`, `number()`, `coefficients()`, `is_zero()`, `is_one()` | Describe the element. Use its number as the key of a Map. |
| `plus(b)`, `minus(b)`, `times(b)`, `divided_by(b)`, `negated()` | Fail with `DifferentFields` if b is from another field. |
| `inverse()`, `power(n)` | n may be negative. Inverting or dividing by zero fails with `DivisionByZero`. |
| `log()?`, `log_base(b)?` | The least exponent that takes the generator, or b, to this element. |
| `order()?` | The least positive exponent that takes this element to one. |
| `square_root()?` | The square root that has the smaller number. |
| `root(k)?`, `roots(k)` | One kth root, or a list of them all. A k below 1 panics. The list can have k elements, at about 20 bytes each, so limit a k that comes from outside. |
| `minimal_polynomial()` | Its minimal polynomial over GF(prime). |

| FieldPolynomial | |
|-|-|
| `FieldPolynomial.new(field, coefficients)` | Takes elements, starting with the constant term, and drops leading zeros. |
| `FieldPolynomial.from_integers(field, polynomial)` | Reads a `Polynomial` modulo the prime. So in GF(2^2), x^2 + 2 becomes x^2. |
| `FieldPolynomial.from_roots(field, roots)` | The monic polynomial that has these roots, which may repeat. |
| `FieldPolynomial.from_points(field, points)` | The polynomial of the lowest degree through each `(x, y)`. Fails with `RepeatedX`, which has the `x`, if two points share one, even if they agree. |
| `field`, `coefficients()`, `degree()`, `is_zero()` | Describe the polynomial. Zero has the degree -1. It prints with its coefficients' numbers. |
| `plus(b)`, `minus(b)`, `times(b)`, `scaled_by(element)` | The last is the product with an element. |
| `at(element)`, `derivative()` | Its value there, and its formal derivative. |
| `divided_by(b)` | Returns `(quotient, remainder)`. Fails with `DivisionByZero` if b is zero. |
| `gcd(b)`, `lcm(b)` | Both are monic, except that the gcd is zero if both polynomials are, and the lcm if either is. |
| `inverse_mod(modulus)?` | It has a lower degree than the modulus, and is none unless their gcd is one. A zero modulus fails with `DivisionByZero`. |
| `roots()` | A `Root { element, multiplicity }` for each root in its own field, by number. Zero fails with `ZeroPolynomial`. |
| `factors()` | Returns the leading coefficient, and a `Factor { polynomial, multiplicity }` for each monic irreducible factor. They go by degree, and then by their coefficients' numbers from the highest power down. Zero fails with `ZeroPolynomial`. |

A `FieldPolynomial` belongs to one field, even if it's zero. A call that's given a polynomial or an element of another fails with `DifferentFields`, and polynomials over different fields are never equal. However it was made, it holds memory only in proportion to its own length.

| Embedding | |
|-|-|
| `Embedding.new(source, target)` | Finds a map from a subfield, or between two fields of one size. Fails with `NotASubfield` if there's none. |
| `apply(a)`, `preimage(b)?` | Go from the source to the target, and back. |
| `apply_to_polynomial(p)`, `preimage_of_polynomial(q)?` | The same for each coefficient of a `FieldPolynomial`. Going back gives none if any is outside the subfield. |
| `minimal_polynomial(b)` | The coefficients of b's minimal polynomial over the source. |
| `then(next)` | Joins two maps. Use it for a tower of fields, since a map that's found directly may be a different one. |

A field is *standard* if it has the modulus that the package finds for its size. A map into a standard field sends x to the root of the source's modulus that has the smallest number. Any other map between fields of one size sends an element to the one that has the same image in the standard field. Generators have no say. So any chain of such maps that ends where it began gives every element back.

That's only for fields of one size. A map from a smaller field sends x to the smallest root in its target, standard or not, so two routes to a larger field can disagree. From GF(2^2), 2 goes to 214 in GF(2^8) directly, and to 215 through GF(2^4). The route matters even if one of its steps only changes the modulus. Choose one route, join its maps with `then`, and come back by `preimage`.

A `Polynomial` has integer coefficients, which a field reads modulo its prime. Make one with `Polynomial.new(coefficients)` or `Polynomial.from_bits(bits)`, and read it with `coefficients`, `degree()` and `at(element)`.

Two fields are the same if they have the same prime, modulus and generator. Choosing a generator changes no element's number, sum or product, nor the modulus. The modulus that the package finds is the first primitive one, such as 0x11d for GF(2^8). It isn't always the Conway polynomial that GAP and Sage use, so pass theirs if you exchange numbers with them. A field can't be a `const`, so build it once for each core, and pass it around there. Sharing one among cores is slow, as the times below show.

## Speed
These are rough times from bench/main.stet. They depend on the operands, so don't use this package for secrets.

| Field | Build | Product | Inverse | Square root | Log |
|-|-:|-:|-:|-:|-:|
| GF(2^8) | 40 µs | 3 ns | 2 ns | 120 ns | 10 ns |
| GF(3^10) | 20 ms | 6 ns | 5 ns | 400 ns | 10 ns |
| GF(4,294,967,087) | 0.4 ms | 4 ns | 100 ns | 1.4 µs | 1.2 ms |
| GF(2^31) | 0.3 ms | 33 ns | 150 ns | 1.8 µs | 4 ms |
| GF(3^20) | 7 ms | 700 ns | 32 µs | 300 µs | 1 ms |

The slowest logs are in GF(5^13), at 10 to 20 ms. The slowest map to find between fields of one size is in GF(3^20), at 80 ms.

**Build a field for each core.** Every element holds a counted reference to its field, so cores that share a field fight over the count. Make each core's elements and polynomials from its own field too. Fields that are built alike are the same field, so the cores' results still combine, with no map. bench/encoder.stet is a Reed-Solomon (255, 223) encoder that works on elements, and bench/cores.stet times it for 45,000 blocks:

| Cores | Fields | Time |
|-|-|-:|
| One | One | 2.1 s |
| Four | One, shared | 3.7 s |
| Four | One each | 0.8 s |

In tests/timed/large_polynomials.stet, factoring x^1023 + 1 over GF(2) takes 0.1 s, finding 200 roots over GF(2^32) takes 0.3 s, and passing through 2,000 points over GF(2^16) takes 0.2 s. There's no limit on degree, so limit one that comes from outside. Products, divisions, roots and points take time that grows as its square, and factoring up to its cube. Factoring a random polynomial takes about 3 s at degree 1,000 over GF(2), and 6 s at degree 200 over GF(2^32). The slowest field is GF(3^20), where 200 roots take 8 s.

A product is quick in either order if one side has few nonzero terms. In tests/timed/sparse_products.stet, shifting a polynomial of degree 32,768 over GF(2^32) by x^32768 takes 2 ms.

`roots` tries every element when a polynomial has enough different roots to make that the quicker way. In tests/timed/many_roots.stet, the roots of x^16383 + 1 over GF(2^14) take about 1 s, and 16,000 roots in GF(2^16) take 7 s. Calling `at` on every element takes about twice as long as either.

Factoring is slow at such lengths: x^16383 + 1 over GF(2) takes 30 to 40 s. Minimal polynomials are the quick way to its factors. Those of x^(2^m - 1) + 1 are the different answers that `minimal_polynomial()` gives for the nonzero elements of GF(2^m), and for m = 14 finding all 1,181 takes 0.1 s.

## What's proved, checked and tested
**Proved,** for every call that ends without a panic. That a call ends, and doesn't panic, is only tested. Tables, the generator, logs, and inverses in large extension fields also rely on the run-time checks that are listed next.

Building a field:
- A field has the prime, degree and size that were asked for, and that prime really is one. With no modulus or generator, `Field.new` refuses just a non-prime, a degree below 1 or a size above 2^32, and gives a true reason.
- A supplied polynomial that's accepted becomes the field's modulus, divided by its leading coefficient. If the size is allowed, it gets `:wrong_degree` exactly if its degree modulo the prime isn't the field's. The evidence in a `:reducible` is about that same polynomial and prime.
- The generator's powers reach every nonzero element, and no two nonzero elements have the product zero. So no field has a modulus that can be factored.
- A chosen generator that's accepted becomes the field's. If the field can be built without the choice, any true generator is accepted. A refusal of a generator carries its number, and says truly whether an element has that number.
- Choosing a generator changes no sum or product, nor the modulus. Choosing the one that the package would pick gives the same field as not choosing.
- Two fields are equal exactly if their primes, moduli and generators are.

Elements:
- A call that combines two elements fails if their fields aren't equal, and so does a map that's given an element of the wrong field.
- `plus`, `minus`, `negated`, `times`, `power`, `from_integer` and an integer polynomial's `at` give the answers of polynomial arithmetic modulo the field's prime and `modulus()`, with tables or without. src/model.stet defines that arithmetic. Products are also commutative and associative, and distribute over sums.
- `inverse` fails just for zero, and otherwise its product with the element is one. A quotient times its divisor is the dividend.
- Every nonzero element has a `log`, which is the least exponent that takes the generator to it. `log_base` gives the least exponent for its base, and none only if there isn't one.

Polynomials over a field:
- A call that makes, uses or maps one fails exactly if it mixes fields, has a zero divisor or modulus, repeats an x, or asks for zero's roots or factors. Whatever it returns belongs to the right field, and a `RepeatedX` has an x that was repeated.
- Two polynomials are equal exactly if their fields and coefficients are.
- `FieldPolynomial.new` keeps the coefficients that it's given, and `from_integers` reduces each one modulo the prime.
- Sums, differences, products, `scaled_by`, `at` and `derivative` give the textbook answers. src/polynomial_model.stet defines products and values.
- The quotient times the divisor, plus the remainder, is the dividend, and the remainder's degree is below the divisor's.

**Checked at run time,** with a panic if the package were wrong:
- Whenever a field is built, the search for a generator tests each candidate, and panics if none passes. A chosen generator gets the same test, and is refused if it fails.
- When tables are built, each nonzero element appears once among the powers, and has the matching log.
- In an extension field without tables, each inverse is multiplied back. In any field without tables, the generator is raised to each `log`.
- What `root` or `square_root` finds, raised to the index, is the element. If it finds none, Euler's criterion confirms that there's none.
- A refused polynomial's two factors multiply back to it, and neither is a constant.
- What `factors` returns multiplies back to the polynomial.

The checks on inverses, logs, `root`, `square_root` and `factors` use the proved arithmetic. The lists that an element's or a polynomial's `roots` returns aren't checked.

**Only tested:** everything else, and in particular:
- A polynomial that can't be factored is accepted. One that can gets a refusal with a smallest factor. Both are compared with trial division on small polynomials, and tried on large ones whose factors are known.
- `Polynomial.from_bits` reads its bits correctly.
- The modulus that the package finds is the first primitive one, and the generator that it finds is the first too.
- A bad size or polynomial is reported ahead of a bad generator. A division or an `inverse_mod` that fails reports the right one of `DifferentFields` and `DivisionByZero`.
- A field prints its generator only if that isn't the package's. The map between fields that differ only in their generators keeps every number.
- `square_root` picks the smaller root, and an element's `roots` lists all the roots and nothing else.
- `order` and minimal polynomials are right.
- A map keeps sums and products, and sends no two elements to one. `preimage` undoes it, and `then` does what its two parts do. The maps of polynomials do the same to each coefficient.
- `Embedding.new` finds the map that's described above, and a chain of maps between fields of one size brings every element home. The rule is compared with a search for every pair of moduli of some small fields, including GF(2^8), and chains are drawn at random.
- A polynomial's `roots`, `gcd`, `lcm` and `inverse_mod` are right. Its `factors` can't be factored further, and are monic, distinct and in order. All five are compared with a search on all the small polynomials over some small fields, and tried in fields that are drawn at random.
- `from_roots` and `from_points` give the right polynomial.
- A polynomial's memory is in proportion to its length, whichever call returned it.

Roots, logs, orders, minimal polynomials and maps are tried on every element of some small fields, and on samples from the largest, under moduli that are primitive and ones that aren't. Roots, orders and maps are also tried in fields that are drawn at random, with generators that are too. A script builds all 6,948 sizes of field that have degree 2 or more, with a chosen generator and without, and tries an element of each.
