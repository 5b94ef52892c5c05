import unicode

// A field that renames something when it's left, or at Enter. A blank name is turned down.
pub view NameField(label: Str, name: Str, on.rename: Text) {
  fn accept(typed: Str) {
    trimmed = unicode.trim(typed)
    if not trimmed.is_empty() and trimmed != name { on.rename(trimmed) }
  }

  <label>
    {label}
    <input
      maxlength="40"
      autocomplete="off"
      value={name}
      on.change={accept(value)}
      // Escape closes the dialog, and a field that's removed reports no change.
      on.keydown.escape={accept(value)}
    />
  </label>
}
