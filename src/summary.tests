import ./samples { beacon, nominal, safe }

expect range_of([]) is none
expect range_of([3, -7, 5]) == Range { low: -7, high: 5 }

fn gaps_in_counters(counters: [Int]) -> Gaps { gaps_in(counters.map(n => beacon(n, nominal))) }

expect gaps_in_counters([]) == Gaps {}
expect gaps_in_counters([7]) == Gaps {}
expect gaps_in_counters([7, 8, 11, 13]) == Gaps { lost: 3 }
expect gaps_in_counters([900, 902, 0, 3]) == Gaps { lost: 3, restarts: 1 }
expect gaps_in_counters([5, 5]) == Gaps { restarts: 1 }

fn period(mode: Mode, first: Int, last: Int) -> ModePeriod {
  ModePeriod { mode, first_time: beacon(first, mode).time, last_time: beacon(last, mode).time }
}

expect mode_history([]) == []

expect mode_history([beacon(1, nominal), beacon(3, nominal), beacon(4, safe), beacon(5, nominal)])
  == [period(nominal, 1, 3), period(safe, 4, 4), period(nominal, 5, 5)]
