// The acts that the player has found, which the browser keeps for every tab.
import storage
import ./rules/acts { Act }

// Each act has a key of its own, so that two tabs which save at once can't undo each other.
const prefix = "programme/"
const mark = "found"

var saved = read_saved()

// The browser wouldn't take these, so they last only for this visit.
var unsaved = List<Act>()

pub live all = Act.all.filter(act => @saved.has(act) or @unsaved.has(act))

live other_tabs = storage.watch(prefix, on.outside_change: read_again())

fn key_of(act: Act) -> Text { prefix + act.name }

fn read_saved() -> List<Act> { Act.all.filter(act => Storage.get(:local, key_of(act)) == mark) }

fn read_again() {
  @saved = read_saved()
  @unsaved = @unsaved.filter(act => not @saved.has(act))
}

pub fn add(act: Act) {
  // It marks no other act, and unmarks none.
  claim before Storage.set(_, key, value) { key == key_of(act) and value == "found" }

  if @saved.has(act) { return }
  if Storage.set(:local, key_of(act), mark) {
    read_again()
  } else if not @unsaved.has(act) {
    @unsaved.push(act)
  }
}
