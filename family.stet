// The classical families of orderings. For n tones, each is as large as any code with its distance
// can be.
//
// | Family     | Distance | Codewords       | Needs                         |
// | rotations  | n        | n               |                               |
// | affine     | n - 1    | n(n - 1)        | n is a power of a prime       |
// | projective | n - 2    | n(n - 1)(n - 2) | n - 1 is a power of a prime   |
// | even       | 3        | n! / 2          |                               |
// | every      | 2        | n!              |                               |
//
// Devices that are already installed depend on which family is chosen, and on its order.
import ./codewords { Distance }
import ./field { Field }
import ./grid { ToneCount }

// Below this many tones, shuffles alone find more codewords than the rotations leave room for.
const few_tones = 20

type Kind = empty | rotations | affine(Field) | projective(Field) | even_orderings | all_orderings

pub type Family { tones: ToneCount, kind: Kind }

// Chooses the largest family that keeps the distance. If that's a projective one for fewer tones,
// the spare tones stay in their own slots.
pub fn Family.largest(tones: ToneCount, distance: Distance) -> Family {
  Family { tones, kind: largest_kind(tones, distance) }
}

fn largest_kind(tones: ToneCount, distance: Distance) -> Kind {
  if distance <= 2 { return :all_orderings }
  if distance == 3 { return :even_orderings }
  for size in reverse distance + 1..tones {
    if Field.of_size(size) is some(field) { return :projective(field) }
  }

  if distance >= tones { return :rotations }
  if Field.of_size(tones) is some(field) { return :affine(field) }
  if tones < few_tones { :empty } else { :rotations }
}

// Returns none once the index is past the family's last word.
pub fn Family.word(self, index: Size) -> List<u8>? {
  match @kind {
    :empty => none
    :rotations => if index < @tones { @tabulate(slot => (slot + index) % @tones) } else { none }
    :affine(field) => @field_word(field, index, 1)
    :projective(field) => @field_word(field, index, field.size + 1)
    :even_orderings => @swapped_word(index, true)
    :all_orderings => @swapped_word(index, false)
  }
}

// The words come in layers. The first has the maps from x to ax + b, and each of the others has the
// maps from x to a / (x + c) + b for one c. The tone after the field's last stands for infinity.
fn Family.field_word(self, field: Field, index: Size, layers: Int) -> List<u8>? {
  infinity = field.size
  b = index % field.size
  a = index / field.size % (field.size - 1) + 1
  layer = index / field.size / (field.size - 1)
  if layer >= layers { return none }
  @tabulate(x => {
    if x > infinity { return x }
    if x == infinity {
      return if layer == 0 { infinity } else { b }
    }

    if layer == 0 { return field.add(field.multiply(a, x), b) }
    divisor = field.add(x, layer - 1)
    if divisor == 0 { infinity } else { field.add(field.divide(a, divisor), b) }
  })
}

// The index's digits, in a base that falls by one at each slot, choose that slot's tone from those
// that are left. For an even ordering, the last two slots are settled by the number of swaps.
fn Family.swapped_word(self, index: Size, is_even: Bool) -> List<u8>? {
  var word = @tabulate(slot => slot), digits = index, swaps = 0
  for slot in 0..if is_even { @tones - 2 } else { @tones } {
    step = digits % (@tones - slot)
    digits /= @tones - slot
    word.swap(slot, slot + step)
    swaps += Int(step != 0)
  }

  if is_even and swaps % 2 == 1 { word.swap(@tones - 2, @tones - 1) }
  if digits == 0 { word } else { none }
}

fn Family.tabulate(self, tone_at: fn(Int) -> Int) -> List<u8> {
  List.filled_by(@tones, slot => u8(tone_at(slot)))
}
