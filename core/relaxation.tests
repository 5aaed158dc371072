import random
import ./bound
import ./market { Need, Offer }

fn offer(value: Int, needs: [(Size, Int)]) -> Offer {
  Offer { position: 0, value, set: 0, needs: needs.map(((good, amount)) => Need { good, amount }) }
}

fn Relaxation.solve(edit self, open: [Size], left: [Int]) {
  @restrict(open, left)
  while @improve() {}
}

fn is_near(a: F64, b: F64) -> Bool { (a - b).abs() < 1e-5 }

test "one good goes to those who value it most, at the price of the one that's split" {
  offers = [offer(10, [(0, 2)]), offer(12, [(0, 4)]), offer(2, [(0, 2)])]
  var relaxation = Relaxation(Market { supply: [4], offers })
  relaxation.solve([0, 1, 2], [4])
  expect is_near(relaxation.value(), 16.0) and is_near(relaxation.prices()[0], 3.0)
  expect is_near(relaxation.fraction(1), 0.5)
}

test "three offers that clash in pairs get a half each" {
  offers = [offer(2, [(0, 1), (1, 1)]), offer(2, [(1, 1), (2, 1)]), offer(2, [(2, 1), (0, 1)])]
  var relaxation = Relaxation(Market { supply: [1, 1, 1], offers })
  relaxation.solve([0, 1, 2], [1, 1, 1])
  expect is_near(relaxation.fraction(each(0..3)), 0.5)
}

// Fractions that fit, and prices whose bound they reach, show each other to be the best.
test "it solves one problem after another, each from where the last one ended" {
  var rng = random.new(each(0..10))
  goods = indexes_below(12)
  offers = List.filled_by(40, _ => {
    offer(rng.between(1, 9), rng.sample(goods, 3).map(good => (good, rng.between(1, 3))))
  })

  var relaxation = Relaxation(Market { supply: List.filled(12, 6), offers })
  for _ in 0..30 {
    open = indexes_below(40).filter(_ => rng.chance(0.7))
    left = goods.map(_ => rng.between(3, 6))
    relaxation.solve(open, left)

    var spare = left.map(quantity => F64(quantity)), value = 0.0
    for index in open {
      fraction = relaxation.fraction(index)
      expect -1e-6 < fraction < 1.0 + 1e-6
      value += fraction * F64(offers[index].value)
      for need in offers[index].needs { spare[need.good] -= fraction * F64(need.amount) }
    }

    appraisal = bound.appraise(offers, open, left, relaxation.prices())
    expect spare.all(quantity => quantity > -1e-6)
    expect is_near(F64(appraisal.total) / F64(appraisal.scale), value)
  }
}
