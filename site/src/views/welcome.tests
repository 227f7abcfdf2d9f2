import test_tabs { css, role, wait }
import ../designs/design { numbered }
import ../helpers { draw, open_workshop, paper_shown }
import ../rules/paper { Paper }

with test_tabs

test "the first screen leads to the first panel" {
  tab = open_workshop(address: "/")
  expect tab.is_visible(role(:img, "A dancer carries a fringed Crown panel"))
  expect paper_shown(tab, ".entry:nth-child(2) canvas", 50, 95) == Paper.blue
  expect paper_shown(tab, ".entry:nth-child(3) canvas", 50, 50) == Paper.white
  tab.click("Start fringing")
  expect tab.texts(css("h1")) == ["No. 1 Starfish"]
}

test "an address that names no panel shows the first screen" {
  set_time_limit(120s)
  tab = open_workshop(address: "/?panel={each("0", "1000", "-3", "star")}")
  expect tab.texts(css("h1")) == ["Rows of Paper Fringe"]
}

test "the gallery shows a panel's score once it has paraded, and not before" {
  tab = open_workshop(address: "/?panel=11")
  draw(tab, numbered(11).papers()[0], [(50, 50)])
  percent = tab.texts(css(".percent"))
  tab.click("All panels")
  expect tab.texts(css(".gallery h2")) == ["Panels 10 to 18"] and tab.count(css(".best")) == 0
  tab.click("Carry on with No. 11")
  tab.click("Join the parade")
  tab.visit("/")
  expect tab.texts(css(".best")) == percent
  expect tab.texts(css(".entry:nth-child(2) .best")) == percent
  tab.click("Earlier panels")
  expect tab.count(css(".best")) == 0 and tab.is_disabled("Earlier panels")
}

test "there's nothing after the last panel" {
  tab = open_workshop(address: "/?panel=999")
  expect tab.is_visible("Previous panel") and not tab.is_visible("Next panel")
  tab.click("All panels")
  expect tab.texts(css(".gallery h2")) == ["Panels 991 to 999"] and tab.is_disabled("Later panels")
}

test "the free panel has every paper and no score, and is kept like the others" {
  tab = open_workshop(address: "/")
  tab.click("Free panel")
  expect tab.count(css(".swatch")) == 10 and tab.count(css(".percent")) == 0
  draw(tab, :green, [(50, 50)])
  tab.reload()
  wait(300ms)
  expect paper_shown(tab, ".fringe", 20, 20) == Paper.green
  tab.click("Join the parade")
  expect tab.texts(css("h1")) == ["A design all your own"]
  tab.click("All panels")
  expect tab.is_visible("Start fringing")
}
