import test_tabs { css, open_tab }

with test_tabs

test "the picture shows the fair at the diary's first entry" {
  tab = open_tab("/")
  expect tab.texts(css(".fuse-box .name")) == ["White", "Red"]
  expect tab.texts(css(".fuse-box .rating")) == ["5 A", "4 A"]
  expect tab.texts(css(".fuse-box.blew .name")) == ["White"]
  expect tab.count(css(".booth.dark")) == 2 and tab.count(css(".booth.off")) == 2
}
