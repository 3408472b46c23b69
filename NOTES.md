# Notes

## Open questions about the spec
- **Should damage of low rank be corrected when it takes more wires than the strength to explain it?**
  The spec measures damage by rank, but only promises to correct damage on few wires. Accepting any
  low rank has a price: on a square grid at strength 1, nearly every grid is within rank 1 of a valid
  one, so heavy damage would nearly always come back as wrong data. So `decode` refuses such a repair
  unless the caller passes `:low_rank`.
- **Should the code be better at noticing damage beyond the strength?** The spec promises nothing
  there. As built, a grid of zeros decodes as undamaged, and at strength 1 two stray bits give wrong
  data about once in 150 times even at 64 by 64. Adding a constant to the checks would catch the first,
  and less regular weights than the powers of x should make the second rare. Either would change
  the stored format, so README.md only warns of them.
- **How small is a small grid?** "Word-sized field arithmetic" is taken to mean up to 64 bits a side.
- **How is the data returned?** It's written to a buffer of the caller's, so that nothing is allocated.

## Rules that must always hold
1. If the damage lies on no more rows and columns in total than the strength, I get back exactly the
   grid and the data that I stored.
2. Every bit that was corrected is on a wire that I'm told about.
3. No smaller set of wires would cover the corrected bits.
4. If a decode fails, my grid is just as it was.
5. If a decode succeeds, my grid is the encoding of the data that I was given.
6. Decoding never allocates, and no grid's contents can make it crash or hang.

## Other rules
- A word's bits beyond the last column aren't part of the grid. `decode` ignores them and leaves them
  alone, and `encode` clears them.
- A shape's shortcuts never change an answer, even for damage beyond the strength.
- A strength of 0 is refused, since such a code would call every damaged grid sound.
- The stored format never changes. It's set by the moduli in theory/ring.stet and the equations in
  theory/syndromes.stet. A tall grid is stored as the transpose of a wide one.
