# Notes

## Open questions about the spec
- **Does every grid decode when twice the strength is known?** The request for known wires says so,
  but also that a decode only succeeds if a valid grid differs from mine on just those wires. Both hold
  if the known wires are all rows of a wide grid, all columns of a tall one, or all of one kind in a
  square one. Other sets cover fewer bits than the checks have, so for some grids there's no such valid
  one. Those are refused as too damaged, and README.md's warning says which sets leave no check at all.

## Rules that must always hold
1. If the damage lies on my k known wires and u others, and k + 2u is at most twice the strength, I
   get back exactly the grid and the data that I stored. With no known wires, that's any damage on no
   more rows and columns in total than the strength.
2. Every bit that was corrected is on a wire that I'm told about. It's also on a known wire or a new
   one, and no new wire is a known one.
3. No smaller set of wires would cover the corrected bits, and no fewer new wires would do.
4. If a decode fails, for any reason, my grid and my data are just as they were.
5. If a decode succeeds, my grid is the encoding of the data that I was given.
6. Decoding never allocates, and no grid's contents or set of wires can make it crash or hang.

## Other rules
- A word's bits beyond the last column aren't part of the grid. A decode ignores them and leaves them
  alone, and `encode` clears them.
- A shape's shortcuts never change an answer, even for damage beyond the strength.
- A strength of 0 is refused, since such a code would call every damaged grid sound.
- The stored format never changes. It's set by the moduli in theory/ring.stet and the equations in
  theory/syndromes.stet. A tall grid is stored as the transpose of a wide one.
