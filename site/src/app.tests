import test_tabs { css, open_tab }

test "a first visit shows the sample, with a bird in every stage" with test_tabs {
  tab = open_tab("/")
  expect tab.is_visible("Monday 4 May 2026")
  expect tab.texts(css(".lane .standing")).filter(it => it != "Arrived")
    == ["Overdue", "Needs a look", "Due", "On its way"]
}

test "moving between screens keeps what was changed in the sample, and a reload forgets it"
    with test_tabs {
  tab = open_tab("/?show=walks")
  all_walks = tab.texts(css("hgroup p"))
  tab.click("Delete the walk of 3 May 2026")
  tab.click("This spring")
  tab.back()
  expect tab.texts(css("h1")) == ["Walks"] and tab.texts(css("hgroup p")) != all_walks
  tab.reload()
  expect tab.texts(css("hgroup p")) == all_walks
}

test "the method is a link away from any screen" with test_tabs {
  tab = open_tab("/?show=years")
  tab.click("How it works")
  expect tab.texts(css("h1")) == ["A first sighting isn't an arrival"]
}

test "every screen fits a phone" with test_tabs {
  set_time_limit(2m)
  tab = open_tab("/")
  tab.resize(360, 740)
  for shown in Screen.all {
    tab.visit("/?show={shown.name}&name=Grasshopper%20Warbler")
    expect not tab.overflows_horizontally(css("html"))
  }
}
