import ../caves/catalog { levels }

test read_number {
  "1"                    => 1
  "999"                  => 999
  " 042 "                => 42
  ""                     => none
  "0"                    => none
  "1000"                 => none
  "-3"                   => none
  "4.5"                  => none
  "1e2"                  => none
  "4 2"                  => none
  "bat"                  => none
  "18446744073709551658" => none
}

test "every id reads back as its own cave, and none is one of the twelve's" {
  for name in names_at(each(Depth.all)) { expect read_id(name.id()) == name }
  expect levels.all(level => read_id(level.id) is none)
}

test "an id that's out of range or spelled another way names no cave" {
  id = each("deep-0", "deep-1000", "muddy-5", "deep", "deep-", "", "Deep-4", "deep-04", "deep-4-2")
  expect read_id(id) is none
}

test "a depth's first fifty caves have each of its pars" {
  pars =
    Depth.all.map(depth => Set.of(names_at(depth)[..50].map(name => name.par())).keys().sorted())
  expect pars == [[4, 5, 6], [7, 8, 9], [10, 11, 12, 13, 14]]
}
