// Small parts that several screens draw.
import avatar { Avatar }

// A screen's title and what it's for, with its buttons as the children.
pub view ScreenHeader(title: Str, about: Str, children: view()) {
  <title>{title}</title>
  <header>
    <hgroup>
      <h1>{title}</h1>
      <p>{about}</p>
    </hgroup>
    children()
  </header>
}

// `verb` is the tooltip, and a screen reader also hears the `subject`.
pub view IconButton(verb: Str, subject: Str, children: view(), ...button) {
  <button class="ghost icon small" aria-label="{verb} {subject}" data-tip="{verb}" ...>
    children()
  </button>
}

// A candidate's name, which leads to their page, and a line about them.
pub view Who(id: Str, name: Str, about: Str) {
  <div class="who">
    <Avatar name={name}/>
    <div><a href="/candidates/{id}">{name}</a><small>{about}</small></div>
  </div>
}
