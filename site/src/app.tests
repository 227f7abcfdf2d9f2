import test_tabs { open_tab, role, wait }

with test_tabs

test "the hibiscus is fringed in its colors" {
  tab = open_tab("/")
  wait(100ms)
  leaf = tab.color_at(role(:img, "A fringed panel"), 355.0, 680.0)
  expect leaf.g > leaf.r + 40 and leaf.g > leaf.b + 40
}
