import test_tabs { open_tab, wait }
import ./beds { Dye }
import ./looking { dyes_up, floor_y, look, look_after, open_page, strip_y }

const thrust_belt: List<Dye> = [:brick, :cream, :teal, :ochre, :plum, :coral]

test "the page opens on a range, with flat beds beyond it and in the strip below" with test_tabs {
  set_time_limit(2m)
  tab = open_page()
  look(tab)
  expect dyes_up(tab, 740, floor_y, 200) == thrust_belt
  expect dyes_up(tab, 100, strip_y, 440) == thrust_belt

  // A thrust has stacked the beds on top of themselves.
  expect dyes_up(tab, 190, floor_y, 150).count(dye => dye == :teal) == 2
}

test "the picture comes back after the GPU is lost" with test_tabs {
  set_time_limit(2m)
  tab = open_page()
  tab.lose_gpu(missing_for: 1s)
  look_after(tab, 4s)
  expect dyes_up(tab, 740, floor_y, 200) == thrust_belt
}

test "a browser with no GPU is told so" with test_tabs {
  tab = open_tab("/")
  wait(1s)
  expect tab.is_visible("This page needs WebGPU.")
}
