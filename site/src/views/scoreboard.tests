import test_tabs { css }
import ../designs/design { numbered }
import ../helpers { draw, open_workshop }

expect goal(6999) == "1 more for Third place"
expect goal(7000) == "1,000 more for Second place"
expect goal(9123) == "377 more for Best on Bay Street"
expect goal(9628) == "372 short of perfect"

test "the scoreboard's figures and its meter all tell of the same count" with test_tabs {
  expect numbered(1).target.count(paper => paper == :gold) == 2397
  tab = open_workshop()
  draw(tab, :gold, [(50, 50)])
  expect tab.texts(css(".scoreboard p"))
    == ["23.97%", "2,397 of 10,000 cells", "4,603 more for Third place"]
  expect tab.attribute(css(".meter .filled"), "style") == "width: 23.97%;"
}
