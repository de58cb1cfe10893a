import test_tabs { css, open_blank_tab, open_tab, wait }

with test_tabs

test "a browser with no GPU is told what's missing" {
  expect open_tab("/").is_visible("This page needs WebGPU.")
}

test "the page opens on a pot of soup" {
  tab = open_blank_tab()
  tab.add_gpu()
  tab.resize(440, 440)
  tab.visit("/")
  wait(40ms)
  soup = tab.color_at(css("canvas"), 300.0, 220.0)
  expect soup.r > 150 and soup.b < 130
}
