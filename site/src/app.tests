import test_tabs { css, open_tab }

test "the example opens painted, with the cells that don't fit lit" with test_tabs {
  tab = open_tab("/")
  expect tab.texts(css(".tag .name")) == ["sequence", "account", "posted", "narrative"]
  expect tab.texts(css(".cell.bad"))[..3] == ["20261201WE", "TMARCH S", "DEYEMI,"]
}
