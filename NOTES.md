# Notes

## Rules that must always hold
1. If the damage lies on my k known wires and u others, and k + 2u is at most twice the strength, I
   get back exactly the grid and the data that I stored. With no known wires, that's any damage on no
   more rows and columns in total than the strength.
2. The wires that I'm told about are a smallest set that covers the corrected bits, even where that
   names a sound wire in place of known ones. The new wires are a smallest set that covers those on no
   known wire. So no new wire is a known one, and a wire with no corrected bit is never named.
3. A decode either succeeds, and leaves my grid as the encoding of the data that I was given, or
   fails, for any reason, and leaves my grid and my data just as they were.
4. Decoding never allocates, and no grid's contents or set of wires can make it crash or hang.
5. The stored format never changes. It's set by the moduli in theory/ring.stet and the equations in
   theory/syndromes.stet. A tall grid is stored as the transpose of a wide one.
6. If I use the checksum as README.md shows, damage within the strength still gives my data, and a
   wiped grid is never taken for data.
7. If I keep known wires as README.md shows, my set never grows to twice the strength, with low rank
   accepted or not. So long as no read gives wrong data, a bit that's wrong just once never makes a wire
   known.

## Other rules
- If a shape has several faults, `Code.new` names the first, in the order rows, columns, strength.
