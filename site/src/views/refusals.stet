import browser

// Says why a bowl wouldn't do as it was asked. On a phone this may be past the edge of the screen,
// or of a dialog that scrolls.
pub view Refused(children: view(), ...p) {
  <p class="alert warning" role="alert" on.mount={element.scroll_into_view(block: :nearest)} ...>
    children()
  </p>
}
