import ./samples { hour }

test "a corrected result that the first version saved gives each team the time that it did" {
  old_result = ResultV1 {
    winner: "a",
    loser: "b",
    at: hour(9),
    loser_exit: hour(2),
    first_entered: hour(1),
  }

  knockout = Result.upgrade(old_result)
  expect knockout.at == hour(9) and knockout.exits == Map.of_pairs([("b", hour(2))])
  expect knockout.backdated().at == hour(1) and not knockout.is_for_group

  group_exits = Map.of_pairs([(Text("a"), hour(9)), (Text("b"), hour(2)), (Text("c"), hour(3))])
  expect Result.upgrade(ResultV1 { ..old_result, is_tie: true, group_exits })
    == Result { ..knockout, is_tie: true, exits: group_exits, is_for_group: true }
}
