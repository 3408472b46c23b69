// Chooses among the three methods in algebra/, and offers what they all have.

part of crosswire

// One Gabidulin code, in the fastest form that suits its size. Its symbols are the grid's rows, or
// the columns if those are longer, since it can't have more symbols than a symbol has bits.
type Inner = small(Small) | light(Light) | general(Gabidulin)

fn Inner.new(degree: Int, length: Int, strength: Int) -> Inner {
  require 0 < 2 * strength < length <= degree <= max_side

  if strength <= small.max_strength and degree <= small.max_degree {
    return :small(Small.new(degree, length, strength))
  }

  if strength <= light.max_strength { return :light(Light.new(degree, length, strength)) }
  :general(Gabidulin.new(degree, length, strength))
}

spec fn Inner.shape(self) -> Shape {
  match self {
    :small(code) => code.shape()
    :light(code) => code.shape()
    :general(code) => code.shape()
  }
}

fn Inner.field(self) -> read Field {
  claim result.degree == @shape().degree

  match self {
    :small(code) => code.field
    :light(code) => code.field
    :general(code) => code.field
  }
}

fn Inner.write_syndrome(self, word: [u64], edit syndrome: [u64]) {
  proved require word.size == @shape().length and syndrome.size == 2 * @shape().strength
  claim is_syndrome(@shape().degree, word, syndrome)
  claim is_all_zero(syndrome) == @shape().has_codeword(word)

  match self {
    :small(code) => code.write_syndrome(word, edit syndrome)
    :light(code) => code.write_syndrome(word, edit syndrome)
    :general(code) => code.write_syndrome(word, edit syndrome)
  }
}

// The same, for the word with an error taken from it.
fn Inner.write_syndrome_without(self, error: [u64], word: [u64], edit syndrome: [u64]) {
  spec m = @shape().degree
  require error.size == word.size <= max_side
  proved require word.size == @shape().length and syndrome.size == 2 * @shape().strength
  claim all_fit(syndrome, m) and is_syndrome_without(m, error, word, syndrome)
  claim is_all_zero(syndrome) == have_same_syndrome(@shape(), word, error)

  var corrected = [u64(0); max_side]
  for i in 0..word.size { corrected[i] = word[i] ^ error[i] }

  spec sum = corrected[..word.size]
  prove every j in 0..syndrome.size {
    check_sum(m, sum, j) == check_sum(m, word, j) ^ check_sum(m, error, j)
      and (check_sum(m, sum, j) == 0) == (check_sum(m, word, j) == check_sum(m, error, j))
  } by {
    syndromes.check_sums_add(m, word, error, sum, j)
  }

  @write_syndrome(corrected[..word.size], edit syndrome)
}

inline fn is_all_zero(syndrome: [u64]) -> Bool { syndrome.all(item => item == 0) }
