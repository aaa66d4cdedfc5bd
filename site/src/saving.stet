// The course as it's kept in the browser, which every tab shares.
import json { Json }
import storage
import ./catching_up
import ./rules/plan { Course }

data Saved { course: Course? = none }
Saved is Json { is_saved = true }

live store = storage.slot("course", Saved {}, on.outside_change: catching_up.follow_other_tab())

// This is none on a first visit, and if the save can't be read.
pub live course = @store.value.course
pub live is_unreadable = @store.is_unreadable

pub fn save(course: Course) { @store.set(Saved { course }) }

// If another tab has saved since, the page follows it before this returns.
pub fn read_again() { @store.read_again() }

// The text of each save that couldn't be read, oldest first. Before the slot replaces one, it
// copies it to "course.unread", or else to "course.unread.2" and so on.
pub fn unread_saves() -> List<Text> {
  @store.read_again()
  var keys = Storage.keys(:local).filter(key => key.starts_with("course.unread"))
  keys.sort_by(key => key.size)
  if @is_unreadable { keys.push("course") }
  keys.filter_map(key => Storage.get(:local, key))
}
