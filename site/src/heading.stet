// A dialog's title, which comes first in it. A dialog scrolls to whatever has the focus as it
// opens, and but for this that would be its first control, which may be at its very end.
pub view Heading(title: Str) {
  <h3 tabindex="-1" autofocus>{title}</h3>
}
