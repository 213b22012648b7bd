import ./sheet { Mistake }

const sample = """
  start,site,divers
  1970-01-01 11:00,Wreck,Ann + Bo + Cy
  1970-01-01 08:00,Reef,ann+Dee (guide)
  1970-01-01 08:00,Wall,Cy
  1970-01-01 08:00,reef,Bo + Dee (guide)
  """

test "rows are gathered into outings, in order of time" {
  roster = parse(sample)
  expect roster.guests == ["Ann", "Bo", "Cy", "Dee (guide)"]
  expect roster.outings.map(outing => "{outing.start / 3600} {outing.site}")
    == ["8 Reef", "8 Wall", "11 Wreck"]
}

test "partners are those who share a team" {
  outings = parse(sample).outings
  expect outings[0].partners() == [(0, 3), (1, 3)]
  expect outings[1].partners().is_empty()
  expect outings[2].partners() == [(0, 1), (0, 2), (1, 2)]
}

test "a recording's name says whose it is" {
  roster = parse(sample)
  expect roster.find_owner("BO") == 1 and roster.find_owner("Bo (backup)") == 1
  expect roster.find_owner("Dee (guide)") == 3 and roster.find_owner("Dee (guide) (old)") == 3
  expect roster.find_owner("Bob") is none and roster.find_owner("Bo (") is none
}

test "a bad row is refused by its line" {
  row = each(
    "2027-01-04 08:00,Wall,Ann",
    "2027-01-04 11:00,Wall,Bo + bo",
    "2027-01-04 11:00,Wall,Bo +",
    "2027-01-04 11:00,Wall,",
    "Monday,Wall,Bo",
  )
  expect parse("start,site,divers\n2027-01-04 08:00,Reef,Ann\n{row}\n") fails Mistake {
    line: 3,
    ..,
  }
}

test "a roster needs its columns and an outing" {
  expect parse(each("start,site,divers\n", "start,divers\n2027-01-04 08:00,Ann\n")) fails Mistake {
    ..,
  }
}

test "a row may leave off its last cells, but not its divers" {
  expect parse("start,site,divers,notes\n2027-01-04 08:00,Reef,Ann\n").guests == ["Ann"]
  expect parse("start,site,divers\n2027-01-04 08:00,Reef\n") fails Mistake {
    line: 2,
    message: "a diver's name is missing",
  }
}
