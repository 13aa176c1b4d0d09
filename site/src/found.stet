// The acts that the player has found and the pennants won, which the browser keeps for every tab.
import ./rules/acts { Act }
import ./rules/islands { Island }

type Find = act(Act) | pennant(Island)

const every_find: List<Find> =
  Act.all.map(act => Find.act(act)) + Island.all.map(island => Find.pennant(island))

const mark = "found"

var saved = read_saved()

// The browser wouldn't take these, so they last only for this visit.
var unsaved = List<Find>()

pub live seen_acts = Act.all.filter(act => has(:act(act)))
pub live pennants = Island.all.filter(island => has(:pennant(island)))

// A tab that's put to sleep hears of no saves, so it also looks when it's shown again.
task follow_other_tabs {
  loop {
    await Window.wait_for(["storage", "visibilitychange"])
    read_again()
  }
}

fn has(find: Find) -> Bool { @saved.has(find) or @unsaved.has(find) }

// Each has a key of its own, so that two tabs which save at once can't undo each other.
fn key_of(find: Find) -> Text {
  match find {
    :act(act) => "programme/{act.name}"
    :pennant(island) => "pennant/{island.name}"
  }
}

fn read_saved() -> List<Find> {
  every_find.filter(find => Storage.get(:local, key_of(find)) == mark)
}

fn read_again() {
  @saved = read_saved()
  @unsaved = @unsaved.filter(find => not @saved.has(find))
}

pub fn add_act(act: Act) {
  // It marks nothing else, and unmarks nothing.
  claim before Storage.set(_, key, value) { key == "programme/{act.name}" and value == "found" }

  keep(:act(act))
}

pub fn add_pennant(island: Island) {
  claim before Storage.set(_, key, value) { key == "pennant/{island.name}" and value == "found" }

  // A landfall comes only once, so it can't go by a list that another tab may have just emptied.
  read_again()
  keep(:pennant(island))
}

fn keep(find: Find) {
  if @saved.has(find) { return }
  if Storage.set(:local, key_of(find), mark) {
    read_again()
  } else if not @unsaved.has(find) {
    @unsaved.push(find)
  }
}

pub fn forget_all() {
  claim before Storage.set(_, _, value) { value is none }

  // A browser only refuses this if it allows no storage at all, and then nothing was saved.
  for find in every_find { _ = Storage.set(:local, key_of(find), none) }
  @unsaved = []
  read_again()
}
