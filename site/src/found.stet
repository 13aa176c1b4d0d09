// The acts that the player has found, which the browser keeps for every tab.
import ./rules/acts { Act }

const mark = "found"

var saved = read_saved()

// The browser wouldn't take these, so they last only for this visit.
var unsaved = List<Act>()

pub live all = Act.all.filter(act => @saved.has(act) or @unsaved.has(act))

// A tab that's put to sleep hears of no saves, so it also looks when it's shown again.
task follow_other_tabs {
  loop {
    await Window.wait_for(["storage", "visibilitychange"])
    read_again()
  }
}

// Each act has a key of its own, so that two tabs which save at once can't undo each other.
fn key_of(act: Act) -> Text { "programme/{act.name}" }

fn read_saved() -> List<Act> {
  Act.all.filter(act => Storage.get(:local, key_of(act)) == mark)
}

fn read_again() {
  @saved = read_saved()
  @unsaved = @unsaved.filter(act => not @saved.has(act))
}

pub fn add(act: Act) {
  // It marks no other act, and unmarks none.
  claim before Storage.set(_, key, value) { key == key_of(act) and value == "found" }

  if @saved.has(act) { return }
  if Storage.set(:local, key_of(act), mark) {
    read_again()
  } else if not @unsaved.has(act) {
    @unsaved.push(act)
  }
}

pub fn forget_all() {
  claim before Storage.set(_, _, value) { value is none }

  // A browser only refuses this if it allows no storage at all, and then nothing was saved.
  for act in Act.all { _ = Storage.set(:local, key_of(act), none) }
  @unsaved = []
  read_again()
}
