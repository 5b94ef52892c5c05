// Where the focus goes, and what's scrolled into sight, after the player has done something.
import browser

// On a narrow screen, the bowl may be far from the button that was pressed. This waits for the new
// caption, whose height moves it.
pub action bring_bowl_into_sight() {
  restart if running

  await next_draw()
  document.element("canvas#bowl").scroll_into_view(block: :nearest)
}

// What a screen shows if it's too narrow for both.
pub type Sight = notes | bowl

// A dialog gives the focus back to the card or the button that opened it, but that may have gone.
pub action focus_notes(in_sight: Sight) {
  restart if running

  await next_draw()
  document.element(".notebook [role=tabpanel]").focus(prevent_scroll: in_sight is :bowl)
  if in_sight is :bowl { bring_bowl_into_sight() }
}
