// The levels of some leading items, stored so that those which begin alike share their beginning.

import ../packets/layout { LayerCount }
import ./knapsack { Level }

// It has a run for each level that's used, last first, so thousands of items may take only a few.
pub type Trail = start | run(Frozen<Run>)
pub type Run { level: Level, from: Size, earlier: Trail }

spec fn level_at(trail: Trail, at: Int) -> Level {
  match trail {
    :start => 0
    :run(run) => if at >= run.from { run.level } else { level_at(run.earlier, at) }
  }
}

// The levels of the items before `end`.
pub spec fn listed(trail: Trail, end: Int) -> [Level] {
  claim result.size == max(end, 0) and every at in 0..end { result[at] == level_at(trail, at) }

  if end <= 0 { [] } else { listed(trail, end - 1) + [level_at(trail, end - 1)] }
}

// Takes the trail of the items before `at`, and gives that item a level too.
pub fn extended(trail: Trail, at: Size, level: Level) -> Trail {
  claim listed(result, at + 1) == listed(trail, at) + [level]

  if trail is :run(run) and run.level == level and run.from <= at { return trail }
  :run(Frozen.of(Run { level, from: at, earlier: trail }))
}

pub fn levels_of(trail: Trail, count: LayerCount) -> List<Level> {
  claim result == listed(trail, count)

  var levels = List<Level>.filled(count, 0), end: Size = count, rest = trail
  while rest is :run(run) {
    invariant levels.size == count and end <= count and every at in 0..count {
      if at < end {
        levels[at] == 0 and level_at(rest, at) == level_at(trail, at)
      } else {
        levels[at] == level_at(trail, at)
      }
    }

    for at in run.from..end { levels[at] = run.level }
    end = min(end, run.from)
    rest = run.earlier
  }

  levels
}
