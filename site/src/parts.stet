// Small parts that several screens draw.

// A screen's title and what it's for, with its buttons as the children.
pub view ScreenHeader(title: Str, about: Str, children: view()) {
  <title>{title}</title>
  <header>
    <hgroup>
      <h1>{title}</h1>
      <p>{about}</p>
    </hgroup>
    children()
  </header>
}

// `verb` is the tooltip, and a screen reader also hears the `subject`.
pub view IconButton(verb: Str, subject: Str, children: view(), ...button) {
  <button class="ghost icon small" aria-label="{verb} {subject}" data-tip="{verb}" ...>
    children()
  </button>
}
