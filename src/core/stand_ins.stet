// Lets a preview play a match whose opponent isn't known yet. Only preview.stet calls this, on a
// copy. It's a part of bracket since no other module can change the matches.
part of bracket

// Puts a stand-in opposite `team` in the match at this position. Those who might
// have been there get a match of their own against it, so that they stay in.
internal fn Bracket.seat_stand_in(edit self, at: Size, stand_in: Code, team: Str) {
  require at < @matches.size

  decided = @decided()
  edit fixture = @matches[at].fixture
  alone: Side = [:team(stand_in)]
  displaced = if seated(fixture.home, decided) == team {
    replace(edit fixture.away, alone)
  } else {
    replace(edit fixture.home, alone)
  }

  waiting = Fixture { ..fixture, code: stand_in, home: alone }
  others = Set.of(displaced.flat_map(source => rivals(source, decided, team))).keys()
  for away in others.chunks(max_sources) {
    @matches.push(Match { fixture: Fixture { ..waiting, away }, result: none })
  }
}

// A source may give the team itself, but that can't be its own opponent.
fn rivals(source: Source, decided: Decided, team: Str) -> List<Source> {
  if source is :place(place)
      and decided.tables.get(place.group) is some(table)
      and table.rows.get(team) is some(own)
      and own.may_finish(place.rank) {
    others = table.rows.values().filter(row => row.team != team and row.may_finish(place.rank))
    return others.map(row => Source.team(row.team))
  }

  if seated([source], decided) == team { [] } else { [source] }
}
