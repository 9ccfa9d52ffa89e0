// Copies to the clipboard, and says whether that worked.
import widgets/toasts

// `name` begins a sentence, as "The link" does.
pub fn copy_text(text: Str, name: Str) {
  if await Clipboard.write(text) {
    toasts.show("{name} is copied.", kind: :success)
  } else {
    toasts.show("{name} couldn't be copied, since the browser didn't allow it.", kind: :error)
  }
}
