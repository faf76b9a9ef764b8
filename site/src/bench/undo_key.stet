// Keeps Ctrl+Z from garbling a field that both the reader and the workbench write in.

// A browser's Ctrl+Z would take an old edit back in whatever text the field has now, and so join
// the two. So the field is drawn with `key={rewrites}`, and each rewrite gets a new one, which has
// no old edits. What the reader types goes straight into `text`.
pub type FieldText { pub text: Text, pub readonly rewrites: Int = 0 }

pub fn FieldText.new(text: Str) -> FieldText { FieldText { text } }

pub fn FieldText.rewrite(edit self, text: Str) {
  @text = text
  @rewrites += 1
}
