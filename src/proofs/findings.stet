// Terms and a lemma that only the proofs in findings.stet use.
part of findings

// Whether `all_calls` has each village's calls that count, and `by_problem` each problem's.
spec fn are_calls_of(census: Census, all_calls: [History], by_problem: [List<Heard>]) -> Bool {
  all_calls.size == census.villages.size
    and by_problem.size == census.problems.size
    and weekly.are_studied(census.counted(), census.through)
    and every village, history in all_calls {
      weekly.has_calls(history, census.counted(), village, census.through)
        and weekly.has_no_cases(history)
    }
    and every problem, cases in by_problem {
      cases == census.counted().filter(call => call.problem == problem)
    }
}

// Whether `histories` has each village's stored calls that count, and its cases of one problem.
spec fn are_histories_of(histories: [History], census: Census, problem: Int) -> Bool {
  0 <= problem < census.problems.size
    and histories.size == census.villages.size
    and every village, history in histories {
      (id, name) = (census.villages[village], census.problems[problem])
      history.all_calls() == census.calls_from(id, 16)
        and history.all_cases() == census.cases_from(id, name, 16)
        and every weeks: Weeks {
          history.recent_calls(weeks) == census.calls_from(id, weeks)
            and history.recent_cases(weeks) == census.cases_from(id, name, weeks)
        }
    }
}

proof fn counted_by_name(
  census: Census,
  problem: Size,
  all_calls: [History],
  histories: [History],
) {
  require problem < census.problems.size,
    all_calls.size == census.villages.size,
    histories.size == all_calls.size
  require every village, history in all_calls {
    weekly.has_calls(history, census.counted(), village, census.through)
  }

  require every village, history in histories {
    weekly.has_cases(
      history,
      census.counted().filter(call => call.problem == problem),
      village,
      census.through,
    ) and weekly.has_same_calls(history, all_calls[village])
  }

  claim are_histories_of(histories, census, problem)

  census.counts_agree(problem)
}

spec fn has_villages(cluster: Cluster, spot: HotSpot, census: Census) -> Bool {
  cluster.villages.size == spot.villages.size and every at, village in spot.villages {
    village < census.villages.size and cluster.villages[at].id == census.villages[village]
  }
}
