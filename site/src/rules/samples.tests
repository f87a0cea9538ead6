// A cave that's small enough to work through by hand.
import ./cave { Cave }
import ./survey { read_cave }

pub const sample_survey = """
  #@#1#2##3#
  #.###Y####
  #.#A###B##
  #......v.#
  #........#
  #.####...#
  #.####.^.#
  #.######.#
  #.#C##D#.#
  #...*....#
  #........#
  #....#####
  #....#####
  ##########

  1 rains 3 on A
  2 rains 5 on Y
  3 rains 1 on B
  Y forks to A and B
  A drips to C then D
  B drips to C then river
  C drips to river then river
  D drips to river then river marked
  """

pub const sample: Cave = read_cave(sample_survey)
