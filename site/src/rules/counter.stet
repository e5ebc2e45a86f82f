// The three customers at the stall. Times are in milliseconds since the day began.
import random { Rng }
import ./sweet { Sweet }
import ./wishes { Wish }

// How long a customer waits.
pub const patience = 45_000

// Customers are numbered in the order that they come.
pub data Customer { key number: Int, wish: Wish, came_at: Int }

pub fn Customer.time_left(self, now: Int) -> Int { @came_at + patience - now }

pub type Counter { pub readonly customers: [Customer; 3], pub readonly next_number: Int, rng: Rng }
  // No two have the same wish, and nobody stands in two places.
  claim every j, b in @customers {
    every i in 0..j {
      @customers[i].wish != b.wish and @customers[i].number != b.number
    }
  }
  claim every customer in @customers { customer.number < @next_number }
  // Nobody who has left comes back.
  claim every method {
    @next_number >= old @next_number and every place, customer in @customers {
      customer == (old @customers)[place] or customer.number >= old @next_number
    }
  }

pub fn Counter.new(seed: Int) -> Counter {
  claim every place, customer in result.customers {
    customer.wish == [Wish.twist, :dripper, :feast][place] and customer.came_at == 0
  }

  Counter {
    customers: [
      Customer { number: 0, wish: :twist, came_at: 0 },
      Customer { number: 1, wish: :dripper, came_at: 0 },
      Customer { number: 2, wish: :feast, came_at: 0 },
    ],
    next_number: 3,
    rng: random.new(seed),
  }
}

// Replaces just those who have waited for 45 seconds.
pub fn Counter.wait_until(edit self, now: Int) {
  claim every place, was in old @customers {
    if now - was.came_at >= 45_000 {
      takes_over(@customers[place], was, now)
    } else {
      @customers[place] == was
    }
  }

  for place in 0..3 {
    if @customers[place].time_left(now) <= 0 { @replace_at(place, now) }
  }
}

// Returns the buyer, who has then left, or none if nobody wants the sweet.
pub fn Counter.sell(edit self, sweet: Sweet, now: Int) -> Customer? {
  claim if result is some(buyer) {
    is_best_buyer(buyer, old @customers, sweet) and every place, was in old @customers {
      if was == buyer { takes_over(@customers[place], was, now) } else { @customers[place] == was }
    }
  } else {
    identical(self, old self) and not any it in @customers { it.wish.is_met_by(sweet) }
  }

  willing = [0, 1, 2].filter(place => @customers[place].wish.is_met_by(sweet))
  place = try willing.max_by(place => @customers[place].wish.price)
  buyer = @customers[place]
  @replace_at(place, now)
  buyer
}

// The buyer is there and wants the sweet, and nobody else who does would pay more.
pub spec fn is_best_buyer(buyer: Customer, customers: [Customer], sweet: Sweet) -> Bool {
  customers.has(buyer) and buyer.wish.is_met_by(sweet) and every other in customers {
    if other.wish.is_met_by(sweet) { other.wish.price <= buyer.wish.price }
  }
}

spec fn takes_over(newcomer: Customer, gone: Customer, now: Int) -> Bool {
  newcomer.number > gone.number and newcomer.wish != gone.wish and newcomer.came_at == now
}

fn Counter.replace_at(edit self, place: Int, now: Int) {
  others = Wish.all.filter(wish => not @customers.any(customer => customer.wish == wish))
  wish = @rng.choice(others) else panic("there are more wishes than customers")
  @customers[place] = Customer { number: @next_number, wish, came_at: now }
  @next_number += 1
}
