# Notes

## Open questions about the spec
- How small is "small"? A field may have up to 2^32 elements, so that GF(2^32) is included and a
  logarithm takes at most some tens of milliseconds. A larger one is refused.
- Are two fields of one size the same field? Only if they have the same defining polynomial, since
  otherwise one number could stand for two different elements. That can't happen in a prime field,
  so those could all be one field, but today GF(7) modulo x and `Field.new(7)` need a map too.
- Which roots are meant? Square roots, and roots of any other positive index. An index below 1
  panics, as a caller's mistake. It could be a failure instead, which every caller would then meet.
- Should `roots` have a limit? It has none, and lists them all in memory, so the 2^32 - 1 roots of
  one in GF(2^32) would need over 80 GB. It could refuse a long list, or return an unsorted iterator.

## Rules that must always hold
1. Every nonzero element times its inverse is exactly one, and zero has no inverse.
2. A defining polynomial that can be factored is refused, with a factor as evidence. One that can't
   be factored is accepted.
3. Elements of different fields never combine without an explicit map between them.
4. The generator's powers reach every nonzero element, and a logarithm undoes a power.
5. A root, raised to its index, gives the element back. If a root exists, it's found.
6. A map from a subfield keeps sums and products, and never sends two elements to one.
7. Lookup tables change how fast an answer comes, and never the answer.

## Other rules
- A supplied polynomial is divided by its leading coefficient, so `modulus()` is always monic. It
  needn't be primitive. If its degree, modulo the prime, isn't the field's, it's refused.
- The factor in a refusal is monic and has the lowest degree of any. If there are several, the
  choice is arbitrary but doesn't vary.
- "The first primitive polynomial" goes by the number that its coefficients make in base prime. For
  a prime field it's x - g instead, where g is the least primitive root.
- Prime fields with different polynomials of degree 1 are different fields, as in any other degree.
- Elements of different fields are never equal, and comparing them isn't a failure.
- Zero to the power 0 is one. So to base zero, the log of one is 0 and the log of zero is 1.
- `Embedding.new` sends x to the root of the source's modulus that has the smallest number, so a
  field's map into itself changes nothing.
- A size above 2^32 is refused as too large, whether or not its base is a prime.
