# Reviews

## 2027-01-07, at bcba39f
**No bug found.**

I called the package from a program that imports it, and checked about 670,000 calls against separate arithmetic in Python, in fields from GF(2) to GF(2^32), GF(3^20) and GF(4,294,967,291). They covered:
- Found and supplied moduli, reducible or not, with negative coefficients, and chosen generators, good and bad.
- Logs, orders, roots and minimal polynomials, with exponents and indexes at the ends of Int.
- Polynomials' division, gcd, lcm, inverses, roots, factors and points, with zeros, shared and repeated factors, and repeated x's.
- Maps, their preimages, towers of three fields, and maps between fields that differ only in their generators.

By hand I tried sizes on each side of 2^32, two refusals at once, empty lists, large degrees, and one field shared by tasks and by cores.

### For the owner to decide
Each of these follows README.md and NOTES.md, but could hurt a user. The worst is first.

1. **Converting to another modulus and back by two maps can change the data, with no warning.** Let `a` be GF(2^8) modulo 0x11b, and `b` be GF(2^8) modulo 0x187. `Embedding.new(a, b)` takes 83 to 31, and `Embedding.new(b, a)` takes 31 to 15. That trip changes 240 of the 256 bytes. With 0x11d in place of 0x187 it changes none, so a user's first trial can pass. `preimage` is the way back. README.md warns only about towers, where the same thing happens: 2 in GF(2^2) goes to 214 in GF(2^8) directly, and to 215 through GF(2^4). Should README.md warn of this too, or should the two maps undo each other?
2. **Factors and roots take minutes at the lengths of long codes.** README.md says how the time grows, and its own times hold. These times are rough, since most were taken four at once.

   | Call | Time | For comparison |
   |-|-|-|
   | `factors()` of x^n + 1 over GF(2), for n = 4,095, 8,191 and 16,383 | 2 s, 9 s and 52 s | |
   | The same for n = 65,535, the length of a BCH code over GF(2^16) | Stopped after 7 minutes | Its 4,115 factors are the minimal polynomials of GF(2^16)'s nonzero elements, which take 0.9 s. |
   | The same for n = 12,323 | Stopped after 7 minutes | |
   | `factors()` of a random polynomial of degree 200 over GF(3^20) | 3 minutes | Over GF(2^32) it takes 6 s. |
   | `roots()` of a polynomial with 16,000 roots in GF(2^16) | 75 s | Calling `at` on every element takes 14 s. |
   | `roots()` of x^65535 + 1 over GF(2^16) | Stopped after 7 minutes | |

3. **Sharing one field among cores is slower than using one core.** README.md says to build a field once and pass it around. I split the 45,000 blocks of bench/encoder.stet into four jobs. In turn they take 2.3 s. By `parallel.map` on four cores they take 3.5 s if they share a field, and 0.7 s if each builds its own. The answers are the same.

I also tried the warning on an element's `roots(k)`, which the owner has settled. In GF(2^32), the 16,843,009th roots of one took 1.5 s and about 330 MB, as README.md says.

## 2027-01-07, at 661cce2
**No bug found.**

I looked where the review above didn't, always from a program that imports the package:
- **Answers as before.** Today's code and 7896ccb, from before polynomials and chosen generators, printed the same logs, orders, roots, minimal polynomials, maps and refusals in 33,514 fields. Those were all 6,948 sizes of degree 2 or more and about 9,800 primes, each with the modulus that's found and a random one, and with a map from every subfield. Separate arithmetic in Python agreed, and confirmed that each modulus and generator that the package found is the first.
- **Speed as before.** The ticket's encoder took 2.6 to 3.0 s at 7896ccb, 2.7 to 3.2 s with polynomials (e970f03), and takes 2.1 to 2.7 s now. So it has its speed back, and the gap to README.md's 1.4 s is in the old build too. Nothing in bench/main.stet is slower beyond the noise. In that sweep no field took over 30 ms to build, and no log over 14 ms.
- **Known factors.** About 6,000 products of minimal polynomials gave back their factors and roots, in order. They had multiplicities on each side of the primes 2 to 7, and chosen generators.
- **Other builds.** 185 such products passed in a release, a development build, JavaScript and Wasm, with the same checksum. `stet prove deps` passes in the importer.
- **Getting round a map.** The compiler refuses to set an element's field, to rebuild an element, polynomial or map with another field, and to reach the package's inner names. Each type of failure can be caught by its public name.
- **Lopsided sizes.** Products, divisions, gcds, lcms and inverses of degree 2,000,000 with degree 16 take at most a few seconds, in either order.

### For the owner to decide
Neither gives a wrong answer or breaks a written rule, but each could hurt a user. The worst is first. The three in the review above are still open.

1. **A small polynomial can hold all the memory of the large one that it came from.** Over GF(2^16), divide 8,000 random words of 65,535 coefficients by a Reed-Solomon generator of degree 8, one at a time, and keep only the remainders, as in `kept.push(word.divided_by(generator).1)`. They have 8 coefficients each, or 256 KB in all, but the program takes 2 GB. So a program that keeps each block's remainder needs twice its data's size in memory. A difference whose high terms cancel does the same, at 256 KB each, and so does `FieldPolynomial.new` of a list that's padded with zeros to that length. Keeping `FieldPolynomial.new(field, remainder.coefficients())` avoids it: 4,000 of those took 13 MB. README.md says nothing of this. Should a result hold only the memory that it needs?
2. **A shift by x^n is thousands of times slower in one order than in the other.** Let `p` be a random polynomial of degree 32,768, and `shift` be x^32768. Over GF(2^16), `shift.times(p)` takes 0.5 ms and `p.times(shift)` takes 4 s. Over GF(2^32) they take 2 ms and 42 s. README.md says that a product's time grows as the square of the degree, but not that the order matters, and the package has no call for a shift. Should both orders be quick, or should README.md say which is?
