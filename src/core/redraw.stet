// Replacing the draw.
part of bracket

// Returns this bracket with another draw. Each match keeps the result that its code had.
pub fn Bracket.redrawn(self, fixtures: [Fixture], now: Moment) -> Bracket {
  claim if succeeds { is_in_order(fixtures) and @carries_over(result, fixtures) }
  claim if succeeds {
    every code, _ in @decided().results { result.decided().has(code) }
  }

  claim if succeeds {
    every code, _ in result.corrections {
      any fixture in fixtures { fixture.code == code }
    }
  }

  claim if succeeds and not has_groups(@matches) and not has_groups(result.matches) {
    identical(result.groups, @groups)
  }

  // Grace begins now for each source that an undecided match has lost, and for no other. That
  // leaves out places in groups.
  claim if succeeds {
    every source: Source {
      is_lost = loses(@matches, @decided(), fixtures, result.decided(), source)
      result.dropped.get(source)
        == if source is :place(_) {
          none
        } else if is_lost {
          now
        } else if is_drawn(source, fixtures) {
          @dropped.get(source)
        } else {
          none
        }
    }
  }

  check_draw(fixtures)
  var next = Bracket { ..copy self, matches: @matches_for(fixtures) }

  // New codes come first, so that the rest compares each group with itself. Most draws have none,
  // and then the old matches needn't be copied.
  codes = new_codes(@groups, @matches, next.matches)
  if codes.is_empty() {
    next.take_over(@matches, @decided(), fixtures, now)
  } else {
    recode_groups(edit next.groups, codes)
    next.take_over(recoded_matches(@matches, codes), @decided(), fixtures, now)
  }

  // A canceled match's history ends with it.
  next.corrections.retain((code, _) => fixtures.any(fixture => fixture.code == code))
  next
}

fn check_draw(fixtures: [Fixture]) {
  claim if succeeds { is_in_order(fixtures) }

  if fixtures.size > max_matches { fail DrawRefusal.too_many_matches }
  if first_flaw(fixtures) is some((at, flaw)) { fail DrawRefusal.flawed(at, flaw) }
}

fn Bracket.matches_for(self, fixtures: [Fixture]) -> List<Match> {
  earlier = Map.of(@matches, game => (game.fixture.code, game))
  fixtures.map(fixture => Match { fixture, result: earlier.get(fixture.code)?.result })
}

// This bracket has just been drawn as `fixtures`. Notes what that changes from the matches in
// `was`, whose results counted as in `before`.
fn Bracket.take_over(edit self, was: [Match], before: Decided, fixtures: [Fixture], now: Moment) {
  proved require is_in_order(fixtures)

  // An order that ends goes into its group's history, so this has to come before `note_draw`, which
  // clears the history that's no longer needed.
  @groups.end_orders(was, @matches, now)

  after = @decided()
  if before.results.any((code, _) => not after.has(code)) { fail DrawRefusal.undoes_result }

  // Whom a place kept in depends on the table at the time, so its group keeps track of that.
  lost = lost_sources(was, before, fixtures, after)
  note_drops(edit @dropped, lost, fixtures, now)
  passed_over = Set.of(lost.keys().filter_map(source => source.as_place()))
  @groups.note_draw(was, before, @matches, passed_over, now)
}

// Whether `next` has these fixtures, each with the result and the history that its code has here.
spec fn Bracket.carries_over(self, next: Bracket, fixtures: [Fixture]) -> Bool {
  next.matches.size == fixtures.size and every at, game in next.matches {
    code = game.fixture.code
    is_kept = any was in @matches {
      was.fixture.code == code and identical(was.result, game.result)
    }

    is_new = game.result is none and every was in @matches { was.fixture.code != code }
    game.fixture == fixtures[at]
      and (is_kept or is_new)
      and identical(next.corrections.get(code), @corrections.get(code))
  }
}
