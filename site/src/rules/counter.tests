import ./helpers { with_openings }

fn wishes_at(counter: Counter) -> List<Wish> { counter.customers[..].map(it => it.wish) }

test "a sweet goes to whoever pays most for it, and any of the other three wishes comes next" {
  var next = Set<Wish>()
  for seed in 0..30 {
    var counter = Counter(seed)
    expect counter.sell(with_openings([440, 440, 440]), 12_000)?.wish == :dripper
    expect wishes_at(counter)[0] == :twist and wishes_at(counter)[2] == :feast
    expect counter.customers[..].map(it => it.time_left(12_000)) == [33_000, 45_000, 33_000]
    next.add(wishes_at(counter)[1])
  }

  expect next == Set.of([Wish.hoop, :wheel, :lace])
}

test "nobody buys a sweet that meets only the wish of someone who isn't there" {
  var counter = Counter(1)
  expect counter.sell(with_openings([3000]), 9000) is none
    and counter.customers == Counter(1).customers
}

test "everyone waits 45 seconds, and then leaves" (seed: Int) {
  var counter = Counter(seed)
  counter.wait_until(44_999)
  expect counter.customers == Counter(seed).customers
  counter.wait_until(45_000)
  expect counter.customers.all(it => it.number >= 3 and it.time_left(45_000) == 45_000)
  wishes = wishes_at(counter)
  expect Set.of(wishes).size == 3
  expect wishes[0] != :twist and wishes[1] != :dripper and wishes[2] != :feast
}
