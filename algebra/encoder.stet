// What `encode` needs of each of the three methods.

import ../theory/decoding { Shape }
import ../theory/encoding { are_checks }

// A Gabidulin code that can work out a word's checks.
pub trait Encoder {
  const max_strength: Int

  spec shape(self) -> Shape
    claim result.is_valid() and result.strength <= Self.max_strength

  // Writes the check symbols that go after the data.
  write_checks(self, data: [u64], edit checks: [u64])
    proved require checks.size == 2 * @shape().strength
      and data.size + checks.size == @shape().length
    claim are_checks(@shape().degree, data, checks, checks.size)
}
