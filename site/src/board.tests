import test_tabs { css, open_tab }
import ./playing { write }

with test_tabs

test "the shading covers the two rows or columns on the side that the claim names" {
  set_time_limit(120s)

  // Each case has a claim, a square at the inner edge of its region, and the next one in.
  (address, claim_number, inside, outside) = each(
    ("/?part=chapter-8", 3, "1,2", "2,2"),
    ("/?part=chapter-8", 5, "3,5", "3,4"),
    ("/?part=chapter-5", 3, "5,2", "4,2"),
    ("/?part=chapter-6", 6, "3,1", "3,2"),
  )

  tab = open_tab(address)
  tab.click(css(".book li:nth-child({claim_number}) button"))
  region = tab.bounding_box(css(".region"))
  shaded = [inside, outside].map(square => {
    box = tab.bounding_box(css("[data-square=\"{square}\"]"))
    region.x < box.x + box.width / 2.0 < region.x + region.width
      and region.y < box.y + box.height / 2.0 < region.y + region.height
  })

  expect shaded == [true, false]
}

test "a claim's rings follow the grid, and take the colour of its verdict" {
  tab = open_tab("/")
  tab.click(css(".book li:nth-child(3) button"))
  expect tab.count(css(".rings:not(.true) .ring")) == 7
  write(tab, "3 Across, BLUES", "wheel")
  expect tab.count(css(".ring")) == 1 and tab.count(css(".rings.true .ring")) == 1
}
