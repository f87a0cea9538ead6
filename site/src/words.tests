// The spoken description of the picture.
import test_tabs { css }
import ./driver { open_page, rain_on }

test "the description names the river once, and ends with the bats' way out" with test_tabs {
  tab = open_page()
  picture = css("#cave")
  expect tab.name_of(picture).ends_with(". The bats' way out passes E.")
  expect tab.name_of(picture).contains(" Golden C needs 3, and leads to the river. ")
  rain_on(tab, [3, 3])
  expect tab.name_of(picture).ends_with(". The bats' way out passes D, C, A and B.")
  rain_on(tab, [1, 1, 1])
  expect tab.name_of(picture).ends_with(". The bats are shut in.")
}
