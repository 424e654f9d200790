// Notes when a new draw takes a source out of an undecided match, since grace counts from then.
part of bracket

// `before` and `after` are the results that count in the old draw and in the new.
spec fn loses(
  was: [Match],
  before: Decided,
  fixtures: [Fixture],
  after: Decided,
  source: Source,
) -> Bool {
  any game in was {
    code = game.fixture.code
    is_kept = any fixture in fixtures { fixture.code == code and fixture.takes(source) }
    game.fixture.takes(source) and not before.has(code) and (after.has(code) or not is_kept)
  }
}

spec fn is_drawn(source: Source, fixtures: [Fixture]) -> Bool {
  source.feeder() is none or any fixture in fixtures { source.feeder() == fixture.code }
}

// The sources that a new draw takes out of an undecided match.
fn lost_sources(was: [Match], before: Decided, fixtures: [Fixture], after: Decided) -> Set<Source> {
  proved require is_in_order(fixtures)
  claim every source: Source {
    result.has(source) == loses(was, before, fixtures, after, source)
  }

  var lost = Set<Source>()
  drawn = Map.of(fixtures, fixture => (fixture.code, fixture))
  for at, game in was {
    invariant every source: Source {
      lost.has(source) == loses(was[..at], before, fixtures, after, source)
    }

    code = game.fixture.code
    if before.has(code) { continue }

    // A new draw can also decide a match, by making its suspended result count again.
    waiting = if after.has(code) { none } else { drawn.get(code) }
    add_lost(edit lost, game.fixture, waiting)
  }

  lost
}

// Adds the sources that an undecided match has lost. If it's no longer `waiting`, that's all of
// them.
fn add_lost(edit lost: Set<Source>, was: Fixture, waiting: read Fixture?) {
  claim every source: Source {
    is_lost = was.takes(source) and not (waiting is some(fixture) and fixture.takes(source))
    lost.has(source) == (is_lost or (old lost).has(source))
  }

  if waiting == was { return }
  sources = was.home + was.away
  for at, source in sources {
    invariant every other: Source {
      is_lost = sources[..at].has(other) and not (waiting is some(fixture) and fixture.takes(other))
      lost.has(other) == (is_lost or (old lost).has(other))
    }

    if not (waiting is some(fixture) and fixture.takes(source)) { lost.add(source) }
  }
}

// Dates the sources that were lost, apart from places, and forgets those whose match is canceled.
fn note_drops(
  edit dropped: Map<Source, Moment>,
  lost: Set<Source>,
  fixtures: [Fixture],
  now: Moment,
) {
  claim every source: Source {
    dropped.get(source)
      == if source is :place(_) {
        none
      } else if lost.has(source) {
        now
      } else if is_drawn(source, fixtures) {
        (old dropped).get(source)
      } else {
        none
      }
  }

  drawn = Set.of(fixtures.map(fixture => fixture.code))
  dropped.retain((source, _) => match source {
    :team(_) => true
    :winner_of(code) | :loser_of(code) => drawn.has(code)
    :place(_) => false
  })

  spec kept = dropped
  prove every source: Source {
    is_kept = source is not :place(_) and is_drawn(source, fixtures)
    kept.get(source) == if is_kept { (old dropped).get(source) } else { none }
  }

  for source in lost {
    invariant every other: Source {
      is_dated = lost.has(other) and not _rest.has(other) and other is not :place(_)
      dropped.get(other) == if is_dated { now } else { kept.get(other) }
    }

    if source is not :place(_) { dropped[source] = now }
  }
}
