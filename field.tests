const prime_powers = [
  2, 3, 4, 5, 7, 8, 9, 11, 13, 16, 17, 19, 23, 25, 27, 29, 31, 32, 37, 41, 43, 47, 49, 53, 59, 61,
  64,
]

test "there's a field for each power of a prime, and for no other size" {
  for size in 0..=64 {
    expect (Field.of_size(size) is not none) == prime_powers.has(size)
  }
}

test "multiplying distributes over adding, and dividing undoes it" {
  field = Field.of_size(each(prime_powers)) else panic("it's a power of a prime")
  for a in 1..field.size {
    for b in 0..field.size {
      product = field.multiply(a, b)
      expect field.divide(product, a) == b
      expect field.multiply(a, field.add(b, 1)) == field.add(product, a)
    }
  }
}
