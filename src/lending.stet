// Which earlier calls each quiet village borrows from those around it, and which villages are
// shuffled together. Both depend only on how many calls there were, and not on their problems.
import ./places { Nearest }

// A village with fewer earlier calls than this is quiet, and borrows enough to have `wanted_calls`.
// Borrowing more would find more outbreaks, but reach further into areas with another mix.
const long_history = 10
const wanted_calls = 30

pub data Loan { lender: Size, calls: Size }

// Each village has its loans, nearest first, and is in one pool, which is named by its founder.
// `by_pool` lists the villages a pool at a time. `cores` has the villages that each pool began
// with: its founder and the founder's lenders.
pub type Lending {
  pub readonly loans: List<List<Loan>>,
  pub readonly pool_of: List<Size>,
  pub readonly by_pool: List<Size>,
  pub readonly cores: List<List<Size>>,
}

// `earlier_calls` is how many each village had.
pub fn Lending.new(earlier_calls: [Size], nearest: [Nearest]) -> Lending {
  require nearest.size == earlier_calls.size

  loans = nearest.map(around => loans_of(around, earlier_calls))
  pool_of = pools(loans, earlier_calls)

  // A pool's last earlier calls needn't be drawn one by one, so it ends with its busiest village.
  by_pool =
    every_village(loans.size).sorted_by(village => (pool_of[village], earlier_calls[village]))

  cores = List.filled_by(loans.size, village => {
    if pool_of[village] == village {
      loans[village].map(loan => loan.lender) + [village]
    } else {
      []
    }
  })

  Lending { loans, pool_of, by_pool, cores }
}

fn every_village(count: Size) -> List<Size> { List.filled_by(count, village => village) }

// Returns the loans of the village at the center of `around`.
fn loans_of(around: Nearest, earlier_calls: [Size]) -> List<Loan> {
  var loans = List<Loan>(), total = earlier_calls[around[0]]
  if total >= long_history { return loans }
  for lender in around[1..] {
    calls = min(earlier_calls[lender], wanted_calls - total)
    if calls > 0 { loans.push(Loan { lender, calls }) }
    total += calls
  }

  loans
}

// Returns each village's pool, which has at least as many earlier calls as the village is compared
// with. Borrowers take turns, beginning with those that are compared with the most. Each founds a
// pool with its lenders, unless one of them can't be spared, when it joins that one's pool.
fn pools(loans: [List<Loan>], earlier_calls: [Size]) -> List<Size> {
  totals = List.filled_by(loans.size, at => earlier_calls[at] + loans[at].sum(loan => loan.calls))
  var pool_of = every_village(loans.size), has_founded = List.filled(loans.size, false)
  for village in every_village(loans.size).sorted_by(village => -totals[village]) {
    if has_founded[village] or loans[village].is_empty() { continue }

    // A lender that has only joined a pool can move, but not to one that's too small for it.
    lenders = loans[village].map(loan => loan.lender)
    settled = lenders.first_where(lender => {
      has_founded[lender] or (pool_of[lender] != lender and totals[lender] > totals[village])
    })

    if settled is some(lender) {
      pool_of[village] = pool_of[lender]
      continue
    }

    for member in lenders + [village] {
      pool_of[member] = village
      has_founded[member] = true
    }
  }

  pool_of
}
