# finitefield
This Stet package does arithmetic in finite fields of up to 2^32 elements, and on polynomials over them. A finite field is a number system that has finitely many elements, and in which you can divide by anything but zero. Error-correcting codes and experiment designs are built on such fields.

## Getting started
Add the package to your program with `stet add PATH/TO/THIS/FOLDER local/finitefield`. Then build a field from a prime and a degree, and calculate with its elements:

```stet
import local/finitefield { Field }

fn main() {
  field = Field.new(2, 8)  // GF(2^8) has an element for each byte.
  a = field.element(83)
  b = field.element(202)
  Console.print("{a.plus(b)}")  // 153
  Console.print("{a.times(b)}")  // 143
  Console.print("{a.times(b).divided_by(b)}")  // 83
}
```

An element is a polynomial in x, and its *number* has those coefficients as digits in base prime. So in GF(3^2), the number 7 is 2x + 1. An element prints as its number.

Most codes work on polynomials whose coefficients are elements. This computes a message's Reed-Solomon check bytes, as a QR code does:

```stet
import codec
import local/finitefield { Field, FieldPolynomial, Polynomial }

fn check_bytes(field: Field, message: [u8], count: Size) -> List<u8> {
  roots = List.filled_by(count, i => field.generator().power(i))
  generator = FieldPolynomial.from_roots(field, roots)

  // The first byte is the highest coefficient, and the check bytes will take the lowest places.
  coefficients = List.filled(count, field.zero()) + message.reversed().map(b => field.element(b))
  (_, remainder) = FieldPolynomial.new(field, coefficients).divided_by(generator)

  // A polynomial drops its leading zeros, but the code needs all of its check bytes.
  var bytes = remainder.coefficients().map(coefficient => u8(coefficient.number()))
  bytes.grow_to(count, 0)
  bytes.reversed()
}

fn main() {
  field = Field.new(2, 8, Polynomial.from_bits(0x11d))
  message: List<u8> = [32, 91, 11, 120, 209, 114, 220, 77, 67, 64, 236, 17, 236, 17, 236, 17]
  Console.print(codec.hex(check_bytes(field, message, 10)))  // c4232777ebd7e7e25d17
  Console.print(codec.hex(check_bytes(field, [3, 7], 2)))  // 0004
}
```

For more, demo/main.stet repairs a damaged message and prints orthogonal Latin squares. Build it with `stet build demo/main.stet -o tmp/demo`.

## Fields
A field's products are reduced by a polynomial that's called its *modulus*. Its *generator* is an element whose powers reach every nonzero one, and is the base of its logarithms. The package finds both, unless you give your own to match a standard or a table:

```stet
import local/finitefield { Field, Polynomial }

fn main() {
  // The CCSDS Reed-Solomon code uses the generator x^11, whose number is 173.
  ccsds = Field.new(2, 8, Polynomial.from_bits(0x187), generator: 173)
  if ccsds.element(2).log() is some(log) { Console.print("{ccsds.generator()}^{log}") }  // 173^116
  Console.print("{Field.new(7, generator: 5)}")  // GF(7) modulo x + 4 with generator 5

  // Coefficients start with the constant term, so this is x^2 + 1.
  _ = Field.new(5, 2, Polynomial.new([1, 0, 1])) catch :reducible(evidence) {
    Console.print("{evidence}")  // x^2 + 1 = (x + 2)(x + 3) modulo 5
    return
  }
}
```

| Field | |
|-|-|
| `Field.new(prime, degree = 1, modulus = none, generator = none)` | Builds a field, or fails with a `FieldError`. |
| `prime()`, `degree()`, `size()`, `modulus()` | Describe the field. |
| `element(number)` | Fails with `OutOfRange` unless the number is from 0 to `size() - 1`. |
| `zero()`, `one()`, `from_integer(n)` | The last is the sum of n ones, and n may be negative. |
| `generator()` | The element that was chosen, or else the first whose powers reach every nonzero one. |
| `elements()` | An iterator over them all, by number. |

- A field is refused with `:not_prime(n)`, `:degree_below_one(degree)` or `:too_large` if the package has none of that size, and with `:wrong_degree(degree, modulus)` if the modulus has another degree, once it's read modulo the prime.
- A modulus that can be factored is refused with `:reducible(evidence)`, which has `evidence.factor` and `evidence.cofactor`.
- A generator is refused with `:generator_out_of_range(number)` if no element has that number, and with `:not_a_generator(number)` if its powers miss a nonzero element. A bad size or modulus is reported first.
- The modulus that the package finds is the first primitive one, such as 0x11d for GF(2^8). It isn't always the Conway polynomial that GAP and Sage use, so pass theirs if you exchange numbers with them.
- Two fields are the same exactly if they have the same prime, modulus and generator. Choosing a generator changes no element's number, sum or product, nor the modulus. A field prints its generator only if that isn't the package's.

A modulus is a `Polynomial`, which has integer coefficients that a field reads modulo its prime. Make one with `Polynomial.new(coefficients)` or `Polynomial.from_bits(bits)`, and read it with `coefficients`, `degree()` and `at(element)`.

## Elements
In the tables, a `?` marks a result that can be none.

| Element | |
|-|-|
| `field`, `number()`, `coefficients()`, `is_zero()`, `is_one()` | Describe the element. Use its number as the key of a Map. |
| `plus(b)`, `minus(b)`, `times(b)`, `divided_by(b)`, `negated()` | Fail with `DifferentFields` if b is from another field. |
| `inverse()`, `power(n)` | n may be negative. Inverting or dividing by zero fails with `DivisionByZero`. |
| `log()?`, `log_base(b)?` | The least exponent that takes the generator, or b, to this element. |
| `order()?` | The least positive exponent that takes this element to one. |
| `square_root()?` | The square root that has the smaller number. |
| `root(k)?`, `roots(k)` | One kth root, or a list of them all. A k below 1 panics. The list can have k elements, at about 20 bytes each, so limit a k that comes from outside. |
| `minimal_polynomial()` | Its minimal polynomial over GF(prime). |

## Polynomials over a field
A `FieldPolynomial` belongs to one field, even if it's zero. A call that's given a polynomial or an element of another fails with `DifferentFields`, and polynomials over different fields are never equal.

| FieldPolynomial | |
|-|-|
| `FieldPolynomial.new(field, coefficients)` | Takes elements, starting with the constant term, and drops leading zeros. |
| `FieldPolynomial.from_integers(field, polynomial)` | Reads a `Polynomial` modulo the prime. So in GF(2^2), x^2 + 2 becomes x^2. |
| `FieldPolynomial.from_roots(field, roots)` | The monic polynomial that has these roots, which may repeat. |
| `FieldPolynomial.from_points(field, points)` | The polynomial of the lowest degree through each `(x, y)`. Fails with `RepeatedX`, which has the `x`, if two points share one, even if they agree. |
| `field`, `coefficients()`, `degree()`, `is_zero()` | Describe the polynomial. Zero has the degree -1. It prints with its coefficients' numbers. |
| `plus(b)`, `minus(b)`, `times(b)`, `scaled_by(element)` | The last is the product with an element. |
| `at(element)`, `derivative()` | Its value there, and its formal derivative. |
| `divided_by(b)` | Returns `(quotient, remainder)`. Fails with `DivisionByZero` if b is zero. |
| `gcd(b)`, `lcm(b)` | Both are monic, except that the gcd is zero if both polynomials are, and the lcm if either is. |
| `inverse_mod(modulus)?` | It has a lower degree than the modulus, and is none unless their gcd is one. A zero modulus fails with `DivisionByZero`. |
| `roots()` | A `Root { element, multiplicity }` for each root in its own field, by number. Zero fails with `ZeroPolynomial`. |
| `factors()` | Returns the leading coefficient, and a `Factor { polynomial, multiplicity }` for each monic irreducible factor. They go by degree, and then by their coefficients' numbers from the highest power down. Zero fails with `ZeroPolynomial`. |

## Maps between fields
Elements of different fields never combine. An `Embedding` carries them from one field into another:

```stet
import local/finitefield { Embedding, Field, Polynomial }

fn main() {
  small = Field.new(2, 4)
  aes = Field.new(2, 8, Polynomial.from_bits(0x11b))
  image = Embedding.new(small, aes).apply(small.element(2))
  Console.print("{image.plus(aes.element(83))}")  // 15
}
```

| Embedding | |
|-|-|
| `Embedding.new(source, target)` | Finds a map from a subfield, or between two fields of one size. Fails with `NotASubfield` if there's none. |
| `apply(a)`, `preimage(b)?` | Go from the source to the target, and back. |
| `apply_to_polynomial(p)`, `preimage_of_polynomial(q)?` | The same for each coefficient of a `FieldPolynomial`. Going back gives none if any is outside the subfield. |
| `minimal_polynomial(b)` | The coefficients of b's minimal polynomial over the source. |
| `then(next)` | Joins two maps. Use it for a tower of fields, since a map that's found directly may be a different one. |

A map sends x to a root of the source's modulus, and these rules say which. A field is *standard* if it has the modulus that the package finds for its size. Generators have no say, so a map that only changes the generator keeps every number.
1. A map from a smaller field sends x to the root that has the smallest number.
2. So does a map into a standard field.
3. Any other map sends an element to the one that has the same image in the standard field.

Between fields of one size, any chain of these maps that ends where it began gives every element back. But two routes to a larger field can disagree, even if one of their steps only changes the modulus. From GF(2^2), 2 goes to 214 in GF(2^8) directly, and to 215 through GF(2^4). So choose one route, join its maps with `then`, and come back by `preimage`.

## Speed and limits
A field of at most 65,536 elements gets lookup tables. These are rough times from bench/main.stet:

| Field | Build | Product | Inverse | Square root | Log |
|-|-:|-:|-:|-:|-:|
| GF(2^8) | 40 µs | 3 ns | 2 ns | 120 ns | 10 ns |
| GF(3^10) | 20 ms | 6 ns | 5 ns | 400 ns | 10 ns |
| GF(4,294,967,087) | 0.4 ms | 4 ns | 100 ns | 1.4 µs | 1.2 ms |
| GF(2^31) | 0.3 ms | 33 ns | 150 ns | 1.8 µs | 4 ms |
| GF(3^20) | 7 ms | 700 ns | 32 µs | 300 µs | 1 ms |

The slowest logs are in GF(5^13), at 10 to 20 ms. The slowest map to find between fields of one size is in GF(3^20), at 80 ms.

- **Don't use this package for secrets,** since its times depend on the operands.
- **Build a field once for each core,** and make that core's elements and polynomials from it. A field can't be a `const`, so pass it around. Cores that share one fight over its reference count: in bench/cores.stet, a job takes 1.3 s on one core, 2.8 s on four that share a field, and 0.5 s on four that have one each. Fields that are built alike are the same field, so the cores' results still combine.
- **Limit a degree that comes from outside,** since the package doesn't. A polynomial holds memory only in proportion to its length, but the time can grow much faster:

| Job | Its time grows as | For example |
|-|-|-|
| Products, divisions and points | The square of the degree | Passing through 2,000 points over GF(2^16) takes 0.2 s. |
| Roots | The square of the degree | Finding 16,000 in GF(2^16) takes 6 s. Finding 200 takes 0.3 s in GF(2^32), and 8 s in GF(3^20), the slowest field. |
| Factors | Up to the cube of the degree | A random polynomial takes about 3 s at degree 1,000 over GF(2), and 6 s at degree 200 over GF(2^32). |

A product is quick in either order if one side has few nonzero terms, but dividing by such a polynomial costs as much as dividing by a dense one. `roots` tries every element when that's the quicker way, but roots that repeat many times may take longer than trying every element would.

To factor x^(2^m - 1) + 1 over GF(2), collect the different minimal polynomials of the nonzero elements of GF(2^m). For m = 14 that takes 0.1 s, while `factors` takes about half a minute.

## What's proved and what's only tested
The proofs cover every call that ends without a panic. That a call ends, and doesn't panic, is only tested. `stet prove --list-claims -v` prints each claim in full.

**Proved**
- A field has the prime, degree, generator and modulus that were asked for, though the modulus is divided by its leading coefficient. Its generator reaches every nonzero element, and its modulus can't be factored.
- Sums, differences, products and powers of elements are those of the textbook, with tables or without. A nonzero element times its inverse is one, and a quotient times its divisor is the dividend.
- A logarithm is the least exponent that gives the element, and is none only if there isn't one.
- Sums, differences, products, values and derivatives of polynomials are those of the textbook. The quotient times the divisor, plus the remainder, is the dividend, and the remainder's degree is below the divisor's.
- A call that's given an element or a polynomial of the wrong field fails.

**Checked on every call,** with a panic if the package were wrong
- A refusal's two factors multiply back to the modulus, and what `factors` returns multiplies back to the polynomial.
- What `root` or `square_root` finds, raised to the index, is the element. If it finds none, Euler's criterion confirms that there's none.
- The searches for a generator, and for logs and inverses without tables, check what they find. Tables are checked as they're built. The proofs above rely on these checks.

**Only tested** is everything else, and in particular:
- Any modulus that can't be factored is accepted, and a refusal's factor has the lowest degree.
- The modulus and the generator that the package finds are the first ones.
- Orders, minimal polynomials and the lists of an element's roots are right, and `square_root` picks the smaller root.
- A polynomial's `roots`, `gcd`, `lcm`, `inverse_mod`, `from_roots` and `from_points` are right, and its `factors` are irreducible and in order.
- Maps keep sums and products, can be undone and joined, and follow the rules above.

The tests compare these with plain searches in small fields, and try samples in large fields and in ones that are drawn at random. A script builds all 6,948 sizes of field that have degree 2 or more.
