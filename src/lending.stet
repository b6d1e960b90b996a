// Which earlier calls each quiet village borrows from those around it, and which villages are
// shuffled together. The pools depend only on how many calls there were, and not on their problems.
import ./history { recent_weeks, History }
import ./mix { Tally }
import ./places { Nearest }

// A village with fewer earlier calls than this is quiet, and borrows enough to have `wanted_calls`.
// Borrowing more would find more outbreaks, but reach further into areas with another mix.
const long_history = 10
const wanted_calls = 30

// So few calls can't show how rare a rare problem is, which matters once a village has many calls
// about others. For such a problem it goes on borrowing, until it has this many cases.
const wanted_cases = 5

// The most of a lender's earlier calls that a village may borrow, whatever the problem.
data Offer { lender: Size, calls: Size }

// The calls that it does borrow from that lender, for one problem.
pub data Loan { lender: Size, calls: Size }

// Each village has its `offers`, nearest first, and is in one pool, which is named by its founder.
// `by_pool` lists the villages a pool at a time. `cores` has the villages that each pool began
// with: its founder and the founder's lenders.
pub type Lending {
  offers: List<List<Offer>>,
  pub readonly pool_of: List<Size>,
  pub readonly by_pool: List<Size>,
  pub readonly cores: List<List<Size>>,
}

// Returns the most calls that a village borrows, for any problem.
pub fn limit(history: History) -> Size {
  if history.earlier.calls >= long_history { return 0 }
  most_compared(history.recent(recent_weeks).calls) - history.earlier.calls
}

// Returns the most earlier calls that a village has with its loans, if it has that many recent ones
// about other problems.
fn most_compared(others: Size) -> Size { max(wanted_calls, 2 * others) }

pub fn Lending.new(all_calls: [History], nearest: [Nearest]) -> Lending {
  require nearest.size == all_calls.size

  earlier_calls = all_calls.map(history => history.earlier.calls)
  offers = nearest.map(around => offers_of(around[1..], earlier_calls, limit(all_calls[around[0]])))
  pool_of = assign_pools(offers, earlier_calls)
  by_pool = every_village(offers.size).sorted_by(village => pool_of[village])
  cores = List.filled_by(offers.size, village => {
    if pool_of[village] == village {
      offers[village].map(offer => offer.lender) + [village]
    } else {
      []
    }
  })

  Lending { offers, pool_of, by_pool, cores }
}

// Returns what a village borrows for the problem in `histories`. If its own earlier calls have a
// case, the problem isn't rare there.
pub fn Lending.loans(self, village: Size, histories: [History]) -> List<Loan> {
  own = histories[village].earlier
  most = most_compared(histories[village].recent(recent_weeks).others())
  var loans = List<Loan>(), total = own
  for offer in @offers[village] {
    earlier = histories[offer.lender].earlier
    var wanted = wanted_calls - total.calls
    if own.cases == 0 and total.cases < wanted_cases {
      wanted = max(wanted, calls_with(wanted_cases - total.cases, earlier))
    }

    calls = min(min(wanted, offer.calls), most - total.calls)
    if calls <= 0 { break }
    loans.push(Loan { lender: offer.lender, calls })
    total = total.plus(earlier.scaled_to(calls))
  }

  loans
}

// Returns how many of a lender's `earlier` calls it takes to have that many cases, or all of them.
fn calls_with(cases: Size, earlier: Tally) -> Size {
  if earlier.cases <= cases { earlier.calls } else { cases * earlier.calls / earlier.cases }
}

fn every_village(count: Size) -> List<Size> { List.filled_by(count, village => village) }

fn offers_of(lenders: [Size], earlier_calls: [Size], most: Size) -> List<Offer> {
  var offers = List<Offer>(), left = most
  for lender in lenders {
    calls = min(earlier_calls[lender], left)
    if calls > 0 { offers.push(Offer { lender, calls }) }
    left -= calls
  }

  offers
}

// Returns each village's pool, which has at least as many earlier calls as the village may be
// compared with. Borrowers take turns, beginning with those that may be compared with the most.
// Each founds a pool with its lenders, unless one of them can't be spared, when it joins that one's
// pool.
fn assign_pools(offers: [List<Offer>], earlier_calls: [Size]) -> List<Size> {
  totals = List.filled_by(offers.size, at => earlier_calls[at] + offers[at].sum(it => it.calls))
  var pool_of = every_village(offers.size), has_founded = List.filled(offers.size, false)
  for village in every_village(offers.size).sorted_by(village => -totals[village]) {
    if has_founded[village] or offers[village].is_empty() { continue }

    // A lender that has only joined a pool can move, but not to one that's too small for it.
    lenders = offers[village].map(it => it.lender)
    settled = lenders.first_where(lender => {
      has_founded[lender] or (pool_of[lender] != lender and totals[lender] > totals[village])
    })

    if settled is some(lender) {
      pool_of[village] = pool_of[lender]
      continue
    }

    for member in lenders + [village] {
      pool_of[member] = village
      has_founded[member] = true
    }
  }

  pool_of
}
