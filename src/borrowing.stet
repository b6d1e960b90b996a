// What each quiet village borrows for one problem, and how many cases those calls count as.
import ./history { History }
import ./lending { Lending, Loan }
import ./mix { Tally }

// `loans` has each village's, which are the same in every shuffle.
pub type Borrowing { pub readonly lending: Frozen<Lending>, pub readonly loans: List<List<Loan>> }

pub fn Borrowing.new(histories: [History], lending: Frozen<Lending>) -> Borrowing {
  loans = List.filled_by(histories.size, village => lending.loans(village, histories))
  Borrowing { lending, loans }
}

// Returns how many calls a village borrows.
pub fn Borrowing.calls(self, village: Size) -> Size { @loans[village].sum(loan => loan.calls) }

// Returns the sum of the earlier calls that a village borrows. `histories` is the real ones or a
// shuffle of them.
//
// A shuffle gives a village its pool's share, so calls from outside the pool count at no less than
// its core's share. Otherwise a pool with more of a problem than the next would seem to go up in
// every shuffle, and that would hide real outbreaks all over the country.
pub fn Borrowing.total(self, village: Size, histories: [History]) -> Tally {
  claim village < @loans.size
  claim result.cases == @cases(village, histories)
  claim result.calls == @loans[village].sum(loan => loan.calls)

  (loans, pool) = (@loans[village], @lending.pool_of[village])
  var inside = Tally {}, outside = Tally {}
  for done, loan in loans {
    invariant inside.cases == lent_cases(@from_pool(loans[..done], pool), histories)
    invariant outside.cases == lent_cases(@from_outside(loans[..done], pool), histories)
    invariant outside.calls == @from_outside(loans[..done], pool).sum(each => each.calls)

    lent = histories[loan.lender].earlier.scaled_to(loan.calls)
    if @lending.pool_of[loan.lender] == pool {
      inside = inside.plus(lent)
    } else {
      outside = outside.plus(lent)
    }
  }

  if outside.calls > 0 {
    core = earlier_total(@lending.cores[pool], histories)
    outside.cases = max(outside.cases, core.scaled_to(outside.calls).cases)
  }

  inside.plus(outside)
}

fn earlier_total(villages: [Size], histories: [History]) -> Tally {
  claim result.cases == villages.sum(village => earlier_in(village, histories).cases)
  claim result.calls == villages.sum(village => earlier_in(village, histories).calls)

  var total = Tally {}
  for village in villages { total = total.plus(histories[village].earlier) }
  total
}

spec fn earlier_in(village: Size, histories: [History]) -> Tally {
  histories.get(village)?.earlier else Tally {}
}

spec fn lent_cases(loans: [Loan], histories: [History]) -> Int {
  loans.sum(loan => {
    earlier = earlier_in(loan.lender, histories)
    mix.at_share(loan.calls, earlier.cases, earlier.calls)
  })
}

spec fn Borrowing.from_pool(self, loans: [Loan], pool: Size) -> [Loan] {
  loans.filter(loan => @lending.pool_of.get(loan.lender) == pool)
}

spec fn Borrowing.from_outside(self, loans: [Loan], pool: Size) -> [Loan] {
  loans.filter(loan => @lending.pool_of.get(loan.lender) != pool)
}

pub spec fn Borrowing.cases(self, village: Size, histories: [History]) -> Int {
  loans = @loans.get(village) else return 0
  pool = @lending.pool_of.get(village) else return 0
  core = @lending.cores.get(pool) else []
  (inside, outside) = (@from_pool(loans, pool), @from_outside(loans, pool))
  at_core_share = mix.at_share(
    outside.sum(loan => loan.calls),
    core.sum(member => earlier_in(member, histories).cases),
    core.sum(member => earlier_in(member, histories).calls),
  )

  lent_cases(inside, histories) + max(lent_cases(outside, histories), at_core_share)
}
