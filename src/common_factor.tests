// Has a root half above each of these numbers, so that its leading coefficient is seldom 1.
fn with_roots(roots: [Int]) -> Polynomial {
  var product = Polynomial.one()
  for root in roots { product = product.mul(Polynomial.of([-(2 * root + 1), 2])) }
  product
}

expect gcd(Polynomial.of([-6, 0, 6]), Polynomial.of([-4, -4])) == Polynomial.of([2, 2])
expect gcd(Polynomial.zero(), Polynomial.of([2, -4])) == Polynomial.of([-2, 4])
expect gcd(Polynomial.of([6]), Polynomial.of([2, -4])) == Polynomial.of([2])
expect lcm(Polynomial.of([0, 2]), Polynomial.of([0, 0, 3])) == Polynomial.of([0, 0, 6])

test "the gcd has just the shared roots" (left: List<i8>, right: List<i8>) {
  ours = left.first_items(20).map(root => Int(root))
  var theirs = right.first_items(20).map(root => Int(root)), shared = List<Int>()
  found = gcd(with_roots(ours), with_roots(theirs))
  for root in ours {
    if theirs.find(root) is some(at) { shared.push(theirs.remove(at)) }
  }

  expect found == with_roots(shared)
}

test "unlucky primes don't change the answer" {
  first = modular.next_prime(primes_start)
  second = modular.next_prime(first)

  // These roots look the same as 0 modulo the first prime, the second or both.
  root = each(first, second, first * second)
  expect gcd(with_roots([0, 5]), with_roots([root, 5])) == with_roots([5])

  // This factor looks like a constant.
  steep = Polynomial.of([1, root])
  expect gcd(steep.mul(with_roots([1])), steep.mul(with_roots([2]))) == steep
}
