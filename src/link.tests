fn plan_for(survey: Survey, room: Room) -> Plan? {
  Link(survey, margin: 3, room: room, sounding_number: 0).plan
}

test "each slot is loaded by its own measurements" {
  var survey = Survey { qualities: [[31; carriers]; slots] }
  survey.qualities[4][9] = 17
  plan = try plan_for(survey, room: 2)
  expect plan.map_for(4).bits(9) == 2 and plan.map_for(4).bits(8) == 6
  expect plan.map_for(5).bits(9) == 6

  one_map = try plan_for(survey, room: 1)
  expect one_map.map_for(5).bits(9) == 2
}

test "a line gets a plan only if that's faster than the fallback mode" {
  // The fallback mode carries eight bits a symbol.
  var survey = Survey { qualities: [[-20; carriers]; slots] }
  for edit row in survey.qualities { row[..8].fill(14) }
  expect plan_for(survey, room: 2) is none

  survey.qualities[0][8] = 14
  expect plan_for(survey, room: 2)?.bits_per_cycle() == 129
}
