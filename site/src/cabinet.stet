// The trophy cabinet, which all of the browser's tabs share. Every change to it goes through this
// file.
import browser
import locale
import storage
import widgets/dialog
import ./dialogs { clear_answer, say, warn }
import ./play
import ./rules/leftovers { Leftovers }
import ./rules/shelves { Exhibit, next_arrival }
import ./rules/trophy { Name, Plaque, Trophy }
import ./rules/trophy_file { Refusal }
import ./vault

pub const storage_trouble = "This browser's storage is full or switched off."

pub type Contents = loading | unavailable | showing(List<Exhibit>)

// What was stored when this tab last looked. Nothing is decided by it, since it may be out of date.
pub var contents = Contents.loading

live other_tabs = storage.watch(vault.prefix, on.outside_change: look_again())

// A tab that's frozen, or left behind by the Back button, isn't told what other tabs store.
task keep_up {
  look_again()
  document.on_visibilitychange(_ => if not document.hidden { look_again() })
}

pub action look_again() {
  restart if running

  found = await vault.exhibits()
  @contents = if found is some(exhibits) { :showing(exhibits) } else { :unavailable }
}

fn show_change() {
  look_again()
  await until not look_again.running
}

pub action put_in(name: Name, drawing: Leftovers) {
  queue if running

  clear_answer()
  await one_tab_at_a_time(() => await present(dated_today(name, drawing)))
}

pub action open_file(file: File) {
  queue if running

  clear_answer()
  trophy = await trophy_in(file) catch refusal {
    return warn("“{Files.name(file)}” can't go in the cabinet. {refusal.reason}")
  }

  await one_tab_at_a_time(() => await present(trophy))
}

fn trophy_in(file: File) -> Trophy {
  if Files.size(file) > trophy_file.most_bytes { fail Refusal.too_large }
  trophy_file.opened(await Files.read_bytes(file) else fail Refusal.unreadable)
}

pub fn save_copy(id: Str, plaque: Plaque) {
  trophy = await fetch(id, plaque) else return
  text = trophy_file.written(trophy)
  Files.download(File([text], "{trophy.name}.fufu.json", type: "application/json"))
  say("A copy of “{trophy.name}” is on its way to your downloads.")
}

// Returns true if the cabinet has the drawing, under any name.
pub fn make_safe(drawing: Leftovers) -> Bool {
  claim if result {
    any_holds(_, drawing) returned true or vault.add returned true
  }

  claim before vault.add(trophy, _) {
    trophy.drawing == drawing and trophy.name == "Left on the bench"
  }

  stored = await vault.exhibits() else return false
  if await any_holds(stored, drawing) { return true }
  is_added = await vault.add(dated_today("Left on the bench", drawing), next_arrival(stored))
  await show_change()
  is_added
}

pub fn fetch(id: Str, plaque: Plaque) -> Trophy? {
  clear_answer()
  drawing = try await read_drawing(id)
  Trophy { name: plaque.name, date: plaque.date, drawing }
}

// Gives none, and says so, if the trophy can't be read.
pub fn read_drawing(id: Str) -> Leftovers? {
  drawing = await vault.drawing_of(id)
  if drawing is none { warn("That trophy couldn't be read.") }
  drawing
}

pub action rename(id: Text, name: Name) {
  queue if running

  clear_answer()
  if not await vault.rename(id, name) { return warn("It couldn't be renamed. {storage_trouble}") }
  await show_change()
  say("It's now called “{name}”.")
}

pub action remove(id: Text, name: Text) {
  queue if running

  clear_answer()
  is_agreed = await dialog.confirm(
    "Remove “{name}” from the cabinet?",
    detail: "Undo won't bring it back.",
    accept: "Remove it",
    decline: "Keep it",
    is_destructive: true,
  )
  if not is_agreed { return }
  if not await vault.remove(id) { return warn("“{name}” couldn't be removed from storage.") }
  await show_change()
  say("“{name}” has been removed.")
}

fn dated_today(name: Name, drawing: Leftovers) -> Trophy {
  date = locale.local_date(Clock.now()) else panic("the year has four digits")
  Trophy { name, date, drawing }
}

// Two tabs could otherwise each find that a trophy is missing, and both add it. A page that's
// served over plain http has no locks, and takes that chance.
pub fn one_tab_at_a_time(work: fn()) {
  if not navigator.supports("locks") { return await work() }
  _ = await navigator.locks.request("cabinet", _ => await work()) catch _ {
    warn("The cabinet couldn't be changed. {storage_trouble}")
  }
}

fn present(trophy: Trophy) {
  refusal = "“{trophy.name}” couldn't be put in the cabinet. {storage_trouble}"
  stored = await vault.exhibits() else return warn(refusal)
  namesakes = stored.filter(exhibit => exhibit.plaque?.name == trophy.name)
  if await any_holds(namesakes, trophy.drawing) {
    return say("“{trophy.name}” is already in the cabinet.")
  }

  if not await vault.add(trophy, next_arrival(stored)) { return warn(refusal) }
  await show_change()
  say("“{trophy.name}” is in the cabinet. Ayekoo!")
  play.announce(:trophy_in)
}

// This reads the drawings themselves, so a trophy that's damaged doesn't count as holding one.
fn any_holds(exhibits: [Exhibit], drawing: Leftovers) -> Bool {
  claim if result { last vault.drawing_of returned found and found == drawing }

  for exhibit in exhibits {
    if exhibit.plaque?.tally != drawing.tally { continue }
    if await vault.drawing_of(exhibit.id) == drawing { return true }
  }

  false
}
