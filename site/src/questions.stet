// The question that comes before anything that would lose some of the drawing.
import widgets/dialog

// Returns whether the answer was the button that's labeled `yes`.
pub fn ask(title: Str, detail: Str, yes: Str) -> Bool {
  await dialog.confirm(title, detail: detail, accept: yes, decline: "Keep", is_destructive: true)
}
