import ./samples { drawn, hour, knockout }

test "a team that a new draw leaves out is out from then, until it's drawn again" {
  smaller = drawn(knockout()).redrawn(knockout()[..1], hour(3))
  expect smaller.progress().standing("nor") == :competing
  expect smaller.progress().standing("fra") == :out(hour(3))
  expect smaller.redrawn(knockout(), hour(4)).progress().standing("fra") == :competing
}
