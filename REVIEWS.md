# Reviews

## 2027-01-07, at bcba39f
**No bug found.**

I called the package from a program that imports it, and checked about 670,000 calls against separate arithmetic in Python, in fields from GF(2) to GF(2^32), GF(3^20) and GF(4,294,967,291). They covered:
- Found and supplied moduli, reducible or not, with negative coefficients, and chosen generators, good and bad.
- Logs, orders, roots and minimal polynomials, with exponents and indexes at the ends of Int.
- Polynomials' division, gcd, lcm, inverses, roots, factors and points, with zeros, shared and repeated factors, and repeated x's.
- Maps, their preimages, towers of three fields, and maps between fields that differ only in their generators.

By hand I tried sizes on each side of 2^32, two refusals at once, empty lists, large degrees, and one field shared by tasks and by cores.

### For the owner to decide
Each of these follows README.md and NOTES.md, but could hurt a user. The worst is first.

1. **Converting to another modulus and back by two maps can change the data, with no warning.** Let `a` be GF(2^8) modulo 0x11b, and `b` be GF(2^8) modulo 0x187. `Embedding.new(a, b)` takes 83 to 31, and `Embedding.new(b, a)` takes 31 to 15. That trip changes 240 of the 256 bytes. With 0x11d in place of 0x187 it changes none, so a user's first trial can pass. `preimage` is the way back. README.md warns only about towers, where the same thing happens: 2 in GF(2^2) goes to 214 in GF(2^8) directly, and to 215 through GF(2^4). Should README.md warn of this too, or should the two maps undo each other?
2. **Factors and roots take minutes at the lengths of long codes.** README.md says how the time grows, and its own times hold. These times are rough, since most were taken four at once.

   | Call | Time | For comparison |
   |-|-|-|
   | `factors()` of x^n + 1 over GF(2), for n = 4,095, 8,191 and 16,383 | 2 s, 9 s and 52 s | |
   | The same for n = 65,535, the length of a BCH code over GF(2^16) | Stopped after 7 minutes | Its 4,115 factors are the minimal polynomials of GF(2^16)'s nonzero elements, which take 0.9 s. |
   | The same for n = 12,323 | Stopped after 7 minutes | |
   | `factors()` of a random polynomial of degree 200 over GF(3^20) | 3 minutes | Over GF(2^32) it takes 6 s. |
   | `roots()` of a polynomial with 16,000 roots in GF(2^16) | 75 s | Calling `at` on every element takes 14 s. |
   | `roots()` of x^65535 + 1 over GF(2^16) | Stopped after 7 minutes | |

3. **Sharing one field among cores is slower than using one core.** README.md says to build a field once and pass it around. I split the 45,000 blocks of bench/encoder.stet into four jobs. In turn they take 2.3 s. By `parallel.map` on four cores they take 3.5 s if they share a field, and 0.7 s if each builds its own. The answers are the same.

I also tried the warning on an element's `roots(k)`, which the owner has settled. In GF(2^32), the 16,843,009th roots of one took 1.5 s and about 330 MB, as README.md says.
