import test_tabs { css, open_tab }

with test_tabs

test "a job's story, the aim's hint and the help say what the proposals expected assume" {
  caveat = "assumes that everyone has time to answer"
  tab = open_tab("/")
  tab.click(css("li:first-child > .job-row"))
  expect tab.has_text(css(".story"), caveat)
  tab.click("Console decides")
  expect tab.texts(css(".slider small"))[0].contains(caveat)
  tab.click("How it works")
  expect tab.has_text(css(".help"), caveat)
}

test "the help explains the settings that fit the job, and the reasons for losing one" {
  tab = open_tab("/")
  tab.click("How it works")
  expect tab.texts(css(".help li b")) == [
    "Rush jobs", "Long proposals", "Skip the wait when nobody's left",
    "Two-skill jobs ignore the inbox limit", "Too few people free.", "No proposal.", "None chosen.",
  ]
}

test "the help explains topping up, and whom it still leaves out" {
  tab = open_tab("/")
  tab.click("How it works")
  expect tab.has_text(css(".help"), "Top up short waves lets a wave that runs out of free people")
  expect tab.has_text(css(".help"), "People who are fully booked are still left out")
}
