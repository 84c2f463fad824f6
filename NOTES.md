# Notes

## Open questions about the spec
- How small is "small"? A field may have up to 2^32 elements, so that GF(2^32) is included and a
  logarithm never takes more than a few milliseconds. A larger one is refused.
- Are two fields of one size the same field? Only if they have the same defining polynomial, since
  otherwise one number would stand for two different elements.
- Which roots are meant? Square roots, and roots of any other positive index.

## Rules that must always hold
1. Every nonzero element times its inverse is exactly one, and zero has no inverse.
2. A defining polynomial that can be factored is refused, with a factor as evidence. One that can't
   be factored is accepted.
3. Elements of different fields never combine without an explicit map between them.
4. The generator's powers reach every nonzero element, and a logarithm undoes a power.
5. A root, raised to its index, gives the element back. If a root exists, it's found.
6. A map from a subfield keeps sums and products, and never sends two elements to one.
7. Lookup tables change how fast an answer comes, and never the answer.
