import test_tabs { BrowserTab, css, open_blank_tab, open_tab, role }
import ./practice { open_practice, practice_course, saved_text, type_paces }

with test_tabs

fn open_with_save(text: Str) -> BrowserTab {
  tab = open_blank_tab()
  tab.store(:local, "course", text)
  tab.visit("/")
  tab
}

fn downloaded(tab: BrowserTab) -> List<Text> { tab.downloads().map(file => file.text()) }

test "a save that was cut short can be downloaded, even after a change and a reload" {
  whole = saved_text(practice_course())
  cut = whole.first_bytes(whole.size - 50)
  tab = open_with_save(cut)
  tab.click(css("[role=alert] button"))
  expect downloaded(tab) == [cut]

  type_paces(tab, "12", "8", "left")
  tab.reload()
  expect tab.count(role(:alert)) == 0
  tab.click("Course")
  tab.click("Download the unread save")
  expect downloaded(tab) == [cut, cut]
}
