// The ways out: to the welcome screen, to the menu, and off the page.
part of game

// "Back" and "Change listener" differ only in which control then gets the focus.
pub fn return_to_welcome(id_to_focus: Str) {
  begin.stop()
  @session.change_listener()
  Window.focus(id_to_focus)
}

const leave_question = "Leave this set?"

// `leave` asks for the page's own Menu button, and this for a reload, Back or closing the tab.
task guard_answers {
  run while @scene.is_midway()

  await router.ask_before_leaving(leave_question)
}

pub action leave() {
  skip if running

  detail = "A set only counts once it's finished."
  is_sure = not @scene.is_midway()
    or await dialog.confirm(leave_question, detail: detail, accept: "Leave", decline: "Stay")

  // The question would hand the focus back to the Menu button, where Enter would ask it again.
  if is_sure { @session.go_to_menu() } else { Window.focus("horizon") }

  // Staying settles too, since the question's buttons lie over the sky.
  presses.settle()
}
