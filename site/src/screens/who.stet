// Who's listening: choosing a listener, and adding, renaming and removing them.
import icons { Icon }
import widgets/dialog
import widgets/menus
import ../listener { ListenerId }
import ../roster { Refusal }
import ../saving
import ../who

type Naming = add | rename(ListenerId)

pub view Who() {
  var naming: Naming? = none
  var refusal: Refusal? = none
  live chosen_name = saving.roster.name_of(who.chosen) else panic("someone is always chosen")

  fn name(next: Naming) {
    @refusal = if next == :add and saving.roster.is_full() { Refusal.full } else { none }
    if @refusal is none { @naming = next }
  }

  action remove() {
    skip if running

    @refusal = none
    await who.remove(who.chosen) catch why { @refusal = why }
  }

  <div class="who" role="group" aria-labelledby="who-asks">
    <span id="who-asks">"Who's listening?"</span>
    <menus.Select id="who" class="chosen" aria-labelledby="who-asks who" popup_label="Listeners">
      view label() {
        <bdi class="name">{@chosen_name}</bdi>
        <Icon name={icons.chevron_down}/>
      }
      for id, listener in saving.roster.listeners {
        <menus.Option
          class="option"
          selected={id == who.chosen}
          on.click={
            @refusal = none
            who.choose(id)
          }
        >
          <bdi class="name">{listener.name}</bdi>
        </menus.Option>
      }
    </menus.Select>
    <div class="changes">
      <button on.click={name(:add)}>"Add"</button>
      <button on.click={name(:rename(who.chosen))}>"Rename"</button>
      <button on.click={remove()}>"Remove"</button>
    </div>
  </div>
  if @refusal is some(why) { <p class="refusal" role="alert">{why.reason}</p> }
  if @naming is some(what) { <NameDialog naming={what} on.close={@naming = none}/> }
}

view NameDialog(naming: Naming, on.close) {
  var typed = if naming is :rename(id) { saving.roster.name_of(id) else "" } else { "" }
  var refusal: Refusal? = none
  live title = if naming == :add { "Add a listener" } else { "Rename this listener" }

  fn save() {
    match naming {
      :add => who.add(@typed)
      :rename(id) => who.rename(id, @typed)
    }

    on.close()
  }

  <dialog.Dialog aria-label={@title} on.close={on.close()}>
    <form on.submit={save() catch why { @refusal = why }}>
      <h2>{@title}</h2>
      <label>
        "Name"
        <input
          autofocus
          autocomplete="off"
          aria-invalid={@refusal is not none}
          value={edit @typed}
          on.input={@refusal = none}
        />
      </label>
      if @refusal is some(why) { <p class="refusal" role="alert">{why.reason}</p> }
      <footer>
        <button type="button" on.click={on.close()}>"Cancel"</button>
        <button class="primary">"Save"</button>
      </footer>
    </form>
  </dialog.Dialog>
}
