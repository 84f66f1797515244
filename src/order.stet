// What's known about which things fell before which.
import ./night { Night, Thing, ThingIndex, all_things, thing_count }

// `is_before[a][b]` is by the things' indexes, and includes all that follows from what was learned.
pub type Order { is_before: [Row; thing_count] }
  claim every a: Thing {
    every b: Thing {
      every c: Thing {
        if @fell_before(a, b) and @fell_before(b, c) { @fell_before(a, c) }
      }
    }
  }

type Row = [Bool; thing_count]

pub spec fn Order.is_true_of(self, night: Night) -> Bool {
  every a: Thing {
    every b: Thing {
      if @fell_before(a, b) { night.minute(a) < night.minute(b) }
    }
  }
}

pub fn Order.unknown() -> Order {
  claim every a: Thing {
    every b: Thing { not result.fell_before(a, b) }
  }

  Order { is_before: [[false; thing_count]; thing_count] }
}

pub fn Order.fell_before(self, a: Thing, b: Thing) -> Bool { @is_before[a.index()][b.index()] }

pub fn Order.is_or_fell_before(self, a: Thing, b: Thing) -> Bool { a == b or @fell_before(a, b) }

pub fn Order.learn(edit self, earlier: Thing, later: Thing) {
  claim every a: Thing {
    every b: Thing {
      @fell_before(a, b)
        == ((old self).fell_before(a, b)
          or ((old self).is_or_fell_before(a, earlier) and (old self).is_or_fell_before(later, b)))
    }
  }

  known = @is_before
  first = earlier.index()
  second = later.index()
  for a in 0..thing_count {
    invariant every x in 0..thing_count {
      every y in 0..thing_count {
        @is_before[x][y]
          == (known[x][y]
            or (x < a and (x == first or known[x][first]) and (y == second or known[second][y])))
      }
    }

    if a == first or known[a][first] { @is_before[a] = with_all(known[a], known[second], second) }
  }
}

// Adds `index`, and all that's in `more`, to a set of things.
fn with_all(set: Row, more: Row, index: ThingIndex) -> Row {
  claim every i in 0..thing_count { result[i] == (set[i] or more[i] or i == index) }

  var all = set
  for i in 0..thing_count { all[i] = set[i] or more[i] or i == index }
  all
}

test "what follows from two facts is known, whichever is learned first" {
  [a, b, c, d, ..] = all_things else panic("there are sixteen things")
  var facts = [(a, b), (c, d), (b, c)], order = Order.unknown()
  facts.swap(each(0..3), 2)
  for (earlier, later) in facts { order.learn(earlier, later) }

  expect order.fell_before(a, d) and order.fell_before(b, d) and order.fell_before(a, c)
  expect not order.fell_before(d, a) and not order.fell_before(a, a)
}
