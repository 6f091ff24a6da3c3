// How the two panes share the window. A narrow one stacks them, unless it's too low for that, as a
// phone is when it's held sideways.
pub type Layout = wide | stacked | sideways

// The style sheets use these conditions too.
const narrow = "(width < 800px)"
const narrow_and_low = "(480px <= width < 800px) and (height < 600px)"

pub var current = for_window()

fn for_window() -> Layout {
  if Window.matches_media(narrow_and_low) { return :sideways }
  if Window.matches_media(narrow) { :stacked } else { :wide }
}

task follow_window_size {
  loop {
    await Window.wait_for(["resize"])
    @current = for_window()
  }
}
