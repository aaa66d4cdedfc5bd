// Each form that keeps its changes until Save or Apply, with each way of leaving it before then.
import test_tabs { BrowserTab, css }
import ./practice {
  course_of, edge_distance_field, heights_field, open_course, outline_field, saved_course,
}
import ./rules/fixtures { level, oblong_green }

with test_tabs

type Form = rules | figures | area | tournament

// `kept` is what the field has after going back. A field for a number drops what it can't hold
// whenever a dialog opens over it.
table Change | form: Form  | selector: Str                      | text: Str    | kept: Str {
  distance   | :rules      | edge_distance_field                | "5"          | "5"
  slope      | :rules      | ".rules [step]"                    | "2.5"        | "2.5"
  too_large  | :rules      | ".rules [max='3']"                 | "4"          | "1"
  blank      | :rules      | ".weekdays label:last-child input" | ""           | "170"
  outline    | :figures    | outline_field                      | "0 0"        | "0 0"
  heights    | :figures    | heights_field                      | ""           | ""
  name       | :area       | "dialog [maxlength]"               | "Open"       | "Open"
  radius     | :area       | "dialog [inputmode]"               | "16"         | "16"
  no_number  | :area       | "dialog [inputmode]"               | "many"       | ""
  date       | :area       | "dialog [type=date]"               | "2027-04-01" | "2027-04-01"
  event      | :tournament | "dialog [name=name]"               | "Open"       | "Open"
}

fn Form.open(self) -> BrowserTab {
  tab = open_course(course_of([oblong_green(level())]))
  clicks: List<Text> = match self {
    :rules => ["Rules"]
    :figures => ["Survey", "Type or paste figures"]
    :area => ["Areas", "Close for repair"]
    :tournament => ["Tournaments", "Plan a tournament"]
  }

  for target in clicks { tab.click(target) }
  tab
}

fn Form.leave(self, tab: BrowserTab) {
  if self == :rules { tab.click("Sheet") } else { tab.press("escape") }
}

test "a change to any field is only discarded after a yes, and going back keeps it" {
  set_time_limit(120s)
  change = each(Change.all)
  (tab, field) = (change.form.open(), css(change.selector))
  before = saved_course(tab)
  tab.type(field, change.text)
  change.form.leave(tab)
  tab.click("Go back")
  expect tab.value(field) == change.kept

  tab.type(field, change.text)
  change.form.leave(tab)
  tab.click("Discard")
  expect tab.count(field) == 0 and saved_course(tab) == before

  // Nothing is left to ask about.
  tab.click("Flags")
  expect tab.is_visible(css("#verdict"))
}

test "nothing is asked if a field is untouched, or has been typed back as it was" {
  set_time_limit(120s)
  (change, is_touched) = (each(Change.all), each(false, true))
  (tab, field) = (change.form.open(), css(change.selector))
  if is_touched {
    for text in [change.text[..], tab.value(field)] { tab.type(field, text) }
  }

  change.form.leave(tab)
  expect tab.count(field) == 0 and not tab.is_visible("Go back")
}

test "figures that were refused are still asked about" {
  change = each(Change.too_large, Change.outline, Change.radius)
  tab = change.form.open()
  if change.form == :rules { tab.type(css(Change.distance.selector), "5") }
  tab.type(css(change.selector), change.text)
  tab.click(if change.form == :rules { "Apply" } else { "Save" })
  change.form.leave(tab)
  expect tab.is_visible("Go back")
}

test "every field of these forms has a name, or a change to it wouldn't be noticed" {
  tab = each(Form.all).open()
  fields = "form[id] :is(input, textarea, select)"
  expect tab.count(css(fields)) >= 3 and tab.count(css("{fields}:not([name])")) == 0
}

test "the curve's box counts as a change, and Escape at the question goes back" {
  tab = Form.figures.open()
  tab.click("Curve the edge through the points")
  tab.press("escape")
  expect tab.is_visible("Go back")
  tab.press("escape")
  expect tab.is_checked("Curve the edge through the points") and not tab.is_visible("Go back")

  // In a long run of Escapes, the browser sends each to both dialogs, so the question stays up.
  for _ in 0..5 { tab.press("escape") }
  tab.click("Go back")
  expect tab.is_checked("Curve the edge through the points")
}

test "Cancel closes a dialog at once" {
  change = each(Change.heights, Change.name)
  tab = change.form.open()
  tab.type(css(change.selector), change.text)
  tab.click("Cancel")
  expect tab.count(css("dialog")) == 0
}

test "a click outside closes a dialog, unless it's the one for the figures" {
  set_time_limit(120s)
  form = each(Form.figures, Form.area, Form.tournament)
  tab = form.open()
  tab.point_at(css("dialog"), -20.0, -20.0)
  tab.pointer_down()
  tab.pointer_up()
  expect tab.is_visible(css("dialog")) == (form == :figures)
}

type Way = tab | arrow_key | print_key | another_course

test "every way off the Rules screen asks first, and going back does nothing else" {
  set_time_limit(120s)
  way = each(Way.all)
  (tab, field) = (Form.rules.open(), css(Change.distance.selector))
  before = saved_course(tab)
  tab.type(field, "5")
  match way {
    :tab => tab.click("Week")
    :arrow_key => tab.press_in("Rules", "left")
    :print_key => tab.press("ctrl+p")
    :another_course => {
      tab.click("Course")
      tab.click("Load the sample course")
    }
  }

  tab.click("Go back")
  expect tab.value(field) == "5" and saved_course(tab) == before
}

test "staying on Rules, or leaving after Apply, asks nothing" {
  tab = Form.rules.open()
  tab.type(css(Change.distance.selector), "5")
  tab.click("Rules")
  tab.click("Apply")
  tab.click("Sheet")
  expect tab.is_visible(css(".paper")) and saved_course(tab).policy.edge_margin == 5
}

test "the browser asks before a reload, if a form has been changed" {
  set_time_limit(120s)
  (change, is_changed) =
    (each(Change.distance, Change.heights, Change.name, Change.event), each(false, true))
  tab = change.form.open()
  if is_changed { tab.type(css(change.selector), change.text) }
  tab.reload()
  expect tab.browser_messages().has("Leave site?") == is_changed
}

test "if the rules change under the form, it says that what was typed has gone" {
  set_time_limit(120s)
  is_changed = each(false, true)
  tab = Form.rules.open()
  tab.type(css(Change.distance.selector), "5")
  tab.click("Apply")
  if is_changed { tab.type(css(Change.slope.selector), "2.5") }
  tab.click("Undo")
  expect tab.value(css(Change.slope.selector)) == "3"
  expect tab.has_text(css(".toasts"), "what you had typed") == is_changed
}
