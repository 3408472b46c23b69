# Notes

## Open questions about the spec
- **Does rule 8 have to hold through reads that give wrong data?** I took it that it doesn't. Stray bits
  beyond the strength can look exactly like a broken wire of another grid, so no rule that learns wires
  could tell. README.md warns of it, and says to test a checksum before the bank learns.

## Rules that must always hold
1. If the damage lies on my k known wires and u others, and k + 2u is at most twice the strength, I
   get back exactly the grid and the data that I stored. With no known wires, that's any damage on no
   more rows and columns in total than the strength.
2. Every bit that was corrected is on a wire that I'm told about. It's also on a known wire or a new
   one, and no new wire is a known one. A known wire with no corrected bit is never named.
3. No smaller set of wires would cover the corrected bits, and no fewer new wires would do. That holds
   even where the smallest set names a sound wire in place of known ones.
4. If a decode fails, for any reason, my grid and my data are just as they were.
5. If a decode succeeds, my grid is the encoding of the data that I was given.
6. Decoding never allocates, and no grid's contents or set of wires can make it crash or hang.
7. If I use the checksum as README.md shows, damage within the strength still gives my data, and a
   wiped grid is never taken for data.
8. If I keep known wires as README.md shows, a bit that's wrong just once never makes a wire known, and
   my set never grows to twice the strength, with low rank accepted or not.

## Other rules
- A word's bits beyond the last column aren't part of the grid. A decode ignores them and leaves them
  alone, and `encode` clears them.
- A shape's shortcuts never change an answer, even for damage beyond the strength.
- A strength of 0 is refused, since such a code would call every damaged grid sound.
- The stored format never changes. It's set by the moduli in theory/ring.stet and the equations in
  theory/syndromes.stet. A tall grid is stored as the transpose of a wide one.
