import shading { vec2 }
import test_tabs { css, open_tab, wait }
import ./city/streets { corner_id }
import ./draw/stage { corner_in_picture }
import ./seeing { color_of, is_like, open_city, redraw }

with test_tabs

test "the picture has the sea, the beach, the hills and the streets" {
  tab = open_city()
  expect is_like(color_of(tab, vec2(72, 108)), 0x2f86ab)
  expect is_like(color_of(tab, vec2(2, 96)), 0xf4e3b8)
  expect is_like(color_of(tab, corner_in_picture(corner_id(0, 0))), 0xfdf6e4)
  expect is_like(color_of(tab, vec2(23, 33)), 0xe3cd74)
}

test "a browser with no GPU is told what's missing" {
  tab = open_tab("/")
  expect tab.is_visible("This page needs WebGPU.")
}
