// Two ways to show the stage, since on a phone most buttons are far below it.

// This is for a journey or a loaded rat. The rehearsal stays on the screen, but the button or the
// question that had the focus has gone, so the stage takes it, and that scrolls there too.
pub fn focus_stage() { Window.focus("stage") }

// This is for a show, where the focus has to be left to the cue and the controls around it. The
// page would otherwise keep its scroll from one screen to the next.
pub fn scroll_to_stage() { Window.scroll_into_view("stage") }
