# crosswire
Restores a grid of bits after whole rows and columns go bad together, without being told which ones.
