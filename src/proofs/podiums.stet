// Why the best of a podium, or of the two sides of a seam, are the best of all.
part of podiums

spec fn never_improve(entries: [Match]) -> Bool {
  every j in 0..entries.size {
    every i in 0..j { not entries[j].beats(entries[i]) }
  }
}

proof fn leaders_sum_up(
  contest: Contest,
  standings: Standings,
  others: [Size],
  starts: [Size],
  keep: Size,
) {
  spec best = standings.best

  require never_improve(best), lead(contest, best, others)
  require standings.count == best.size + others.size, best.size == min(keep, standings.count)
  require every at: Size {
    times_in(best, at) + others.count_of(at) == starts.count_of(at) and starts.count_of(at) <= 1
  }

  claim standings.sum_up(contest, starts, keep)

  spec leaders = best.map(entry => entry.start)
  prove is_permutation(leaders + others, starts)
}

spec fn are_ranked(entries: [Match]) -> Bool {
  every j in 0..entries.size {
    every i in 0..j { entries[i].beats(entries[j]) }
  }
}

// The merged entries have the first few of a list, and beat the rest of it.
spec fn have_first(merged: [Match], entries: [Match], used: Int) -> Bool {
  0 <= used <= entries.size
    and every at in 0..used { merged.has(entries[at]) }
    and every at in used..entries.size {
      every entry in merged { entry.beats(entries[at]) }
    }
}

spec fn come_from(
  merged: [Match],
  first: [Match],
  mine: Int,
  second: [Match],
  theirs: Int,
) -> Bool {
  0 <= mine <= first.size and 0 <= theirs <= second.size and every entry in merged {
    (any at in 0..mine { first[at] == entry }) or (any at in 0..theirs { second[at] == entry })
  }
}

proof fn SeamSides.merge_sums_up(
  self,
  first: Standings,
  mine: Size,
  second: Standings,
  theirs: Size,
  joined: Standings,
  keep: Size,
) {
  spec best = joined.best

  require @are_summed_up(first, second, keep), joined.count == first.count + second.count
  require best.size == min(keep, first.best.size + second.best.size), mine + theirs == best.size
  require are_ranked(best), come_from(best, first.best, mine, second.best, theirs)
  require have_first(best, first.best, mine), have_first(best, second.best, theirs)

  claim joined.sum_up(@contest, @earlier + @later, keep)

  merge_passes_none_over(@contest, best, first, mine, @earlier, keep)
  merge_passes_none_over(@contest, best, second, theirs, @later, keep)
}

proof fn merge_passes_none_over(
  contest: Contest,
  merged: [Match],
  side: Standings,
  used: Size,
  starts: [Size],
  keep: Size,
) {
  require side.sum_up(contest, starts, keep), have_first(merged, side.best, used)
  require every entry in merged { contest.agrees_with(entry) }
  require merged.size == keep or used == side.best.size < keep
  require used < keep or every entry in merged { side.best.has(entry) }
  claim every start in starts { is_placed(contest, merged, start, keep) }
}
