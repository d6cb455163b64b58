// Arithmetic in the finite field whose size is a power of a prime. An element is a polynomial, and
// is written as the number whose digits in base `prime` are its coefficients.

// powers[k] is x to the power k. Each nonzero element is there once.
pub type Field { pub readonly size: Int, prime: Int, powers: List<Int> }

// Returns none unless the size is a power of a prime.
pub fn Field.of_size(size: Int) -> Field? {
  prime = try sole_prime_factor(size)

  // Try each value for the first power of x that's too long, until one makes x generate the field.
  for overflow in 1..size {
    var field = Field { size, prime, powers: [] }, power = 1
    while power != 0 and not field.powers.has(power) {
      field.powers.push(power)
      power = field.times_x(power, overflow)
    }

    if power == 1 and field.powers.size == size - 1 { return field }
  }

  panic("every finite field has a primitive polynomial")
}

fn sole_prime_factor(number: Int) -> Int? {
  if number < 2 { return none }
  var prime = 2, rest = number
  while number % prime != 0 { prime += 1 }
  while rest % prime == 0 { rest /= prime }
  if rest == 1 { prime } else { none }
}

fn Field.times_x(self, a: Int, overflow: Int) -> Int {
  top_place = @size / @prime
  var product = a % top_place * @prime
  for _ in 0..a / top_place { product = @add(product, overflow) }
  product
}

pub fn Field.add(self, a: Int, b: Int) -> Int {
  var sum = 0, place = 1
  while place < @size {
    sum += (a / place + b / place) % @prime * place
    place *= @prime
  }

  sum
}

pub fn Field.multiply(self, a: Int, b: Int) -> Int {
  if a == 0 or b == 0 { 0 } else { @power(@logarithm(a) + @logarithm(b)) }
}

pub fn Field.divide(self, a: Int, b: Int) -> Int {
  require b != 0

  @multiply(a, @power(-@logarithm(b)))
}

fn Field.power(self, exponent: Int) -> Int { @powers[exponent.floor_mod(@powers.size)] }

fn Field.logarithm(self, a: Int) -> Int {
  @powers.find(a) else panic("every nonzero element is a power of x")
}
