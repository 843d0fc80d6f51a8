import test_tabs { css, open_tab }

test "a first visit shows the sample, with a bird in every stage" with test_tabs {
  tab = open_tab("/")
  expect tab.is_visible("Monday 4 May 2026")
  expect tab.texts(css(".lane .standing")).filter(it => it != "Here")
    == ["Overdue", "Needs a look", "Due", "On its way"]
}
