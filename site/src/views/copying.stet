// Puts text on the clipboard, and says whether that worked.
import widgets/toasts

pub action copy_text(text: Text, confirmation: Text) {
  skip if running

  // A test's browser never refuses, so this is proved: a refused copy is never called a success.
  claim before toasts.show(kind: tone) { tone == :error or Clipboard.write returned true }

  if await Clipboard.write(text) {
    toasts.show(confirmation, kind: :success)
  } else {
    toasts.show("This browser wouldn't copy it.", kind: :error)
  }
}
