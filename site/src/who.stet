// Who's chosen at the welcome screen, and the steps that add, rename and remove listeners there.
import page
import storage
import widgets/dialog
import ./listener { ListenerId, first_listener }
import ./roster { Refusal }
import ./saving

// The last listener is only read as the page opens, so another tab can't change who's chosen here.
live last_listener = storage.slot("last-listener", first_listener, shows_notice: false)
var wanted = @last_listener.value
pub live chosen = saving.roster.nearest_to(@wanted)

pub fn remember_as_last(id: ListenerId) { @last_listener.set(id) }

pub fn choose(id: ListenerId) { @wanted = id }

pub fn add(typed: Str) {
  id = ListenerId(page.uuid())
  saving.change(it => it.add(id, typed))
  choose(id)
}

pub fn rename(id: ListenerId, typed: Str) { saving.change(it => it.rename(id, typed)) }

pub fn remove(id: ListenerId) {
  name = copy saving.roster.name_of(id) else return
  if saving.roster.listeners.size == 1 { fail Refusal.only_listener }
  is_sure = await dialog.confirm(
    "Remove {name}?",
    detail: "Their best flight and their sets go too, and can't be brought back.",
    accept: "Remove listener",
    decline: "Keep",
    is_destructive: true,
  )
  if not is_sure { return }
  saving.change(it => it.remove(id))
}
