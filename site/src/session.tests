import test_tabs { css, open_tab }

with test_tabs

test "a tab that was left open doesn't wipe out the months played in another" {
  (forgotten, played) = (open_tab("/"), open_tab("/"))
  played.click("Open door")
  for _ in 0..2 { played.click("Next month") }
  played.close()

  forgotten.type("Inbox limit", "3")
  forgotten.reload()
  expect forgotten.texts(css(".date")) == ["March 1"]
  expect forgotten.value("Seats for newcomers") == "30" and forgotten.value("Inbox limit") == "3"
}
