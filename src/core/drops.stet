// Notes when a new draw takes a source out of an undecided match, since grace counts from then.
part of bracket

// `before` and `after` are the results that count in the old draw and in the new.
spec fn loses(
  was: [Match],
  before: Decided,
  fixtures: [Fixture],
  after: Decided,
  source: Source,
) -> Bool {
  any game in was {
    code = game.fixture.code
    is_kept = any fixture in fixtures { fixture.code == code and fixture.takes(source) }
    game.fixture.takes(source) and not before.has(code) and (after.has(code) or not is_kept)
  }
}

spec fn is_drawn(source: Source, fixtures: [Fixture]) -> Bool {
  source.feeder() is none or any fixture in fixtures { source.feeder() == fixture.code }
}

fn note_drops(
  edit dropped: Map<Source, Moment>,
  was: [Match],
  before: Decided,
  fixtures: [Fixture],
  after: Decided,
  now: Moment,
) {
  proved require is_in_order(fixtures)
  claim every source: Source {
    is_lost = loses(was, before, fixtures, after, source)
    dropped.get(source)
      == if is_lost {
        now
      } else if is_drawn(source, fixtures) {
        (old dropped).get(source)
      } else {
        none
      }
  }

  drawn = Map.of(fixtures, fixture => (fixture.code, fixture))
  dropped.retain((source, _) => not (source.feeder() is some(code) and not drawn.has(code)))
  spec kept = dropped
  prove every fixture in fixtures { drawn.get(fixture.code) == fixture }
  for at, game in was {
    invariant every source: Source {
      dropped.get(source)
        == if loses(was[..at], before, fixtures, after, source) { now } else { kept.get(source) }
    }

    code = game.fixture.code
    if before.has(code) { continue }

    // A new draw can also decide a match, by making its suspended result count again.
    waiting = if after.has(code) { none } else { drawn.get(code) }
    drop_sources(edit dropped, game.fixture, waiting, now)
  }
}

// Notes the sources that an undecided match has lost. If it's no longer `waiting`, that's all of
// them.
fn drop_sources(
  edit dropped: Map<Source, Moment>,
  was: Fixture,
  waiting: read Fixture?,
  now: Moment,
) {
  claim every source: Source {
    is_lost = was.takes(source) and not (waiting is some(fixture) and fixture.takes(source))
    dropped.get(source) == if is_lost { now } else { (old dropped).get(source) }
  }

  if waiting == was { return }
  sources = was.home + was.away
  for at, source in sources {
    invariant every other: Source {
      is_lost = sources[..at].has(other) and not (waiting is some(fixture) and fixture.takes(other))
      dropped.get(other) == if is_lost { now } else { (old dropped).get(other) }
    }

    if not (waiting is some(fixture) and fixture.takes(source)) { dropped[source] = now }
  }
}
