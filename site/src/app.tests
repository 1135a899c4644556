import test_tabs { css, open_tab }

with test_tabs

test "the cliff has sixteen ledges, and no two overlap" {
  boxes = open_tab("/").bounding_boxes(css(".ledge .reach"))

  expect boxes.size == 16
  expect boxes.all(box => boxes.count(other => box.overlaps(other)) == 1)
}
