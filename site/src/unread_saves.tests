import test_tabs { BrowserTab, css, open_blank_tab, open_tab, role, wait }
import ./practice { open_practice, practice_course, saved_text, start_new_course, type_paces }

with test_tabs

fn open_with_save(text: Str) -> BrowserTab {
  tab = open_blank_tab()
  tab.store(:local, "course", text)
  tab.visit("/")
  tab
}

fn downloaded(tab: BrowserTab) -> List<Text> { tab.downloads().map(file => file.text()) }

test "a save that was cut short can be downloaded, even after a change and a reload" {
  whole = saved_text(practice_course())
  cut = whole.first_bytes(whole.size - 50)
  tab = open_with_save(cut)
  tab.click(css("[role=alert] button"))
  expect downloaded(tab) == [cut]

  type_paces(tab, "12", "8", "left")
  tab.reload()
  expect tab.count(role(:alert)) == 0
  tab.click("Course")
  tab.click("Download the unread save")
  expect downloaded(tab) == [cut, cut]
}

// Presses each of the Course dialog's buttons for an unread save, and gives what they downloaded.
fn offered(tab: BrowserTab) -> List<Text> {
  earlier = tab.downloads().size
  tab.click("Course")
  for label in tab.texts(css("dialog .unread button")) {
    tab.click(css("dialog button", text: label))
  }

  tab.click("Close")

  // Only ten downloads can begin at once, and the rest wait their turn.
  wait(2s)
  downloaded(tab)[earlier..]
}

type Arrival = before_opening | heard | unheard
type Sequel = nothing | flag | print | new_course | flag_in_other_tab | flag_with_no_room

test "however a save goes unread, and whatever is done next, its exact text is offered" {
  set_time_limit(120s)
  (arrival, sequel) = (each(Arrival.all), each(Sequel.all))
  text = " \{\"course\": \"Pré ⛳\"}\r\n"
  tab = open_practice()
  tab.store(:local, "course", text, is_heard: arrival == :heard)
  if arrival == :before_opening { tab.reload() }

  match sequel {
    :nothing => {}
    :flag => type_paces(tab, "12", "8", "left")
    :print => tab.press("ctrl+p")
    :new_course => start_new_course(tab)
    :flag_in_other_tab => type_paces(open_tab("/"), "12", "8", "left")
    :flag_with_no_room => {
      tab.set_storage_full(true)
      type_paces(tab, "12", "8", "left")
    }
  }

  expect offered(tab) == [text]
}

test "every unread save that's kept is offered, oldest first, and the warning offers its own" {
  set_time_limit(120s)
  tab = open_practice()
  expect offered(tab).is_empty()

  texts: List<Text> = ["first", "", "\{}x"]
  for i, text in texts {
    tab.store(:local, "course", text)
    tab.click(css("[role=alert] button"))
    expect downloaded(tab).last() == text and offered(tab) == texts[..=i]
    type_paces(tab, "{10 + i}", "8", "left")
  }

  expect offered(tab) == texts
}
