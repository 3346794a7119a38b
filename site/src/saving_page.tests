import test_tabs { BrowserTab, open_tab }
import ./helpers { enter, open_saved, small_project }

with test_tabs

const warning = "Your saved project couldn't be read, so this is the sample. Your next change will replace what was saved."

fn shows_sample(tab: BrowserTab) -> Bool {
  tab.is_visible("Your yarn covers 365 days, using 350.4 m of 485.0 m.")
}

test "a save that can't be read is reported, and is kept until her next change" {
  set_time_limit(120s)
  saved = `{"readings": "my own`
  tab = open_saved(saved)
  expect shows_sample(tab) and tab.is_visible(warning)
  tab.reload()
  expect shows_sample(tab) and tab.is_visible(warning)
  expect tab.stored(:local, "project") == saved
  enter(tab, "Stitches in a row", "30")
  expect not tab.is_visible(warning)
  tab.reload()
  expect not tab.is_visible(warning) and tab.value("Stitches in a row") == "30"
}

test "a first visit has no notice" {
  tab = open_tab("/")
  expect shows_sample(tab) and not tab.is_visible(warning)
}

test "there's a notice just while the save can't be read, however that was damaged" {
  set_time_limit(120s)
  damaged = each(
    "",
    "[]",
    small_project.replace(`"yarns"`, `"wool"`),
    small_project.replace(`"stitches": 10`, `"stitches": 1`),
  )
  tab = open_saved(small_project)
  expect not shows_sample(tab) and not tab.is_visible(warning)
  tab.store(:local, "project", damaged)

  // An open tab still has the project that it read before.
  expect not shows_sample(tab) and tab.is_visible(warning.replace(", so this is the sample", ""))
  tab.reload()
  expect shows_sample(tab) and tab.is_visible(warning)

  // Looking at the scarf changes nothing.
  tab.click("Show it finished")
  expect tab.is_visible(warning) and tab.stored(:local, "project") == damaged
  tab.store(:local, "project", small_project)
  expect not shows_sample(tab) and not tab.is_visible(warning)
}
