// What the designer can do with the text of a saved board that couldn't be read.
import browser
import widgets/dialog
import ./store

pub fn exists() -> Bool { not store.unread_texts().is_empty() }

pub fn download() {
  latest = store.unread_texts().last() else return
  Files.download(File([latest], "Unreadable board.json"))
}

pub action ask_to_discard() {
  skip if running

  // A text that turns up while the question is open isn't one that was asked about.
  texts = store.unread_texts()
  is_sure = await dialog.confirm(
    "Discard the unreadable board?",
    detail: "Its text will be gone for good, along with any earlier one's. The board that's showing stays as it is.",
    accept: "Discard",
    is_destructive: true,
  )

  if is_sure { store.discard_unread(texts) }
}
