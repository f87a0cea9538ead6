import ./samples { sample, sample_survey }

test "a survey gives the cave's shape and its waterways" {
  expect (sample.width, sample.height) == (10, 14)
  expect sample.roost == Cell { x: 4, y: 9 } and sample.mouth == Cell { x: 1, y: 0 }
  expect sample.hollow.has(Cell { x: 7, y: 3 }) and not sample.hollow.has(Cell { x: 7, y: 2 })
  expect sample.cracks.map(crack => (crack.x, crack.units, crack.to))
    == [(3, 3, 1), (5, 5, 0), (8, 1, 2)]
  expect sample.junctions.map(it => (it.first, it.second))
    == [(1, 2), (3, 4), (3, 5), (5, 5), (5, 5)]
  expect sample.junctions.map(it => it.capacity()) == [0, 1, 1, 2, 1]
  expect sample.stones().map(((at, stone)) => (at, stone.x)) == [(1, 3), (2, 7), (3, 3), (4, 6)]
  expect sample.junctions.map(it => it.is_marked()) == [false, false, false, false, true]
}

test "a survey with a mistake is refused" {
  expect read_cave("") fails BadSurvey.not_on_map("*")
  expect read_cave(sample_survey.replace("on A", "on Q")) fails BadSurvey.unknown_name("Q")
  expect read_cave(sample_survey.replace("rains 3", "rains -3")) fails BadSurvey.bad_line(_)
  expect read_cave(sample_survey.replace("rains 3", "rains 2.5")) fails BadSurvey.bad_line(_)
  expect read_cave(sample_survey.replace("^", ".")) fails BadSurvey.misshapen("B")
  expect read_cave(sample_survey.replace("C drips to river", "C drips to A")) fails BadSurvey.uphill
}

test "a survey is refused if a row under a spike is too short to reach it" {
  survey = """
    ##1#2####3#..####Y######Z##
    #######A....ins
    ##

    1 rains 3 on A
    2 rains 4 on Y
    3 rains 3 on Z
    Y forks to B  C
    Z forks to C and D
    A drips to F t E
    B F
    C dr
    D do
    """
  expect read_cave(survey) fails BadSurvey.misshapen("A")
}
