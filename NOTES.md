# Notes

## Open questions about the spec
None.

## Rules that must always hold
1. Every nonzero element times its inverse is exactly one, and zero has no inverse.
2. A defining polynomial that can be factored is refused, with a monic factor of the lowest degree
   as evidence. One that can't be factored is accepted.
3. Polynomials and elements of different fields never combine without an explicit map between them,
   even when one is zero. A call that mixes fields fails for that reason, even if it also has a zero
   divisor or a repeated x. Comparing them isn't a failure, and they're never equal.
4. The generator's powers reach every nonzero element, whoever chose it, and a logarithm undoes a
   power. Choosing a generator changes no element's number, sum or product, nor the defining
   polynomial.
5. A root, raised to its index, gives the element back. If a root exists, it's found.
6. A map keeps sums and products, and never sends two elements to one. Any chain of the maps that
   the package finds between fields of one size, if it ends where it began, gives every element
   back.
7. Lookup tables change how fast an answer comes, and never the answer.
8. For polynomials, the quotient times the divisor, plus the remainder, is exactly the dividend, and
   the remainder's degree is below the divisor's.
9. A polynomial's factors, with their multiplicities and its leading coefficient, multiply back to
   exactly the polynomial, and none can be factored further.

## Other rules
- Where a refusal could carry any of several factors, or `root(k)` could return any of several
  roots, the choice is arbitrary but doesn't vary. The root can depend on the generator, and the
  factor needn't be the first that `factors()` lists.
- A supplied polynomial is divided by its leading coefficient, so `modulus()` is always monic. It
  needn't be primitive.
- "The first primitive polynomial" goes by the number that its coefficients make in base prime. For
  a prime field it's x - g instead, where g is the least primitive root. A prime field that's given
  another polynomial is another field, as in any other degree.
- A size above 2^32 is refused as too large, whether or not its base is a prime.
- Zero to the power 0 is one. So to base zero, the log of one is 0 and the log of zero is 1.
- If several x's are repeated among the points, the refusal carries the one that repeats first.
- Modulo a nonzero constant, every polynomial has the inverse zero, and so does zero itself. Their
  greatest common divisor is one, and only zero has a lower degree than a constant.
