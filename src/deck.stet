// How one problem's calls are shuffled, to show what chance alone would give.
import random { Rng }
import ./history { recent_weeks, History }
import ./mix { Tally }
import ./season { Season }
import ./survey { Survey }

// The calls whose problems a shuffle can change, and the `villages` that they came from. `calls` is
// in one pile for each pool, and `piles` says how many calls and cases each has, in the same order.
pub type Deck { villages: List<Size>, calls: List<u32>, piles: List<Tally>, season: Season? }

// A call is kept as `village * slots + week`, where all of the earlier weeks share the last slot.
const slots = recent_weeks + 1

pub fn Deck.new(survey: Survey) -> Deck {
  lending = survey.borrowing.lending
  var villages = lending.by_pool.filter(village => {
    (pool, has_calls) = (survey.pool_total(village), survey.histories[village].whole().calls > 0)
    has_calls and (survey.season is not none or 0 < pool.cases < pool.calls)
  })

  piles = villages
    .chunks_by(village => lending.pool_of[village])
    .map(members => survey.pool_total(members[0]))
  var calls = List<u32>()
  calls.reserve(piles.sum(pile => pile.calls))
  for village in villages {
    for week in 0..slots {
      calls.grow_by(survey.histories[village].in_week(week).calls, u32(village * slots + week))
    }
  }

  villages.sort()  // Each shuffle goes through them, which is faster in order.
  Deck { villages, calls, piles, season: survey.season }
}

// Deals each pool's cases out again among its calls in `dealt`, which began as a copy of the
// histories, and then adds the season's. Every village keeps its number of calls in each week.
pub fn Deck.shuffle(edit self, edit dealt: [History], edit rng: Rng) {
  for village in @villages {
    for week in 0..slots { dealt[village].in_week(week).cases = 0 }
  }

  // It takes a draw for each case, and not for each call. Those that are drawn go to the front.
  var first = 0
  for pile in @piles {
    edit calls = @calls[first..first + pile.calls]
    for drawn in 0..pile.cases {
      calls.swap(drawn, drawn + rng.below(calls.size - drawn))
      dealt[calls[drawn] / slots].add_case(calls[drawn] % slots)
    }

    first += pile.calls
  }

  season = @season else return
  for village in @villages { season.add_to(edit dealt[village], edit rng) }
}
