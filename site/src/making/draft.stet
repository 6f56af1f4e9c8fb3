// What's kept of the editor. Each tab has its own for a reload, and the unsaved edits that changed
// last are also kept for a new tab, in case theirs was closed.
import page
import ../game_storage { game_key }
import ../progress { scores_key }
import ./layout { Layout }

const draft_key = "sidewinder-steps-editor"

// `original` is the layout that the editor opened on.
pub data Draft { original: Layout, layout: Layout }

// Returns none if the editor is to be closed.
pub fn last() -> Draft? {
  var text = Storage.get(:session, draft_key)
  if text is none { text = Storage.get(:local, draft_key) }
  (original, layout) = (try text).cut(' ')
  Draft { original: try Layout.from_code(original), layout: try Layout.from_code(try layout) }
}

pub fn keep(draft: Draft?) {
  claim before Storage.set(_, key, _) { key != scores_key and key != game_key }

  text = draft.map(kept => "{kept.original.code()} {kept.layout.code()}") else ""
  if Storage.get(:session, draft_key) == text { return }
  if draft is some(kept) and kept.layout != kept.original {
    write(:local, text)
  } else if Storage.get(:local, draft_key) == Storage.get(:session, draft_key) {
    write(:local, none)
  }

  write(:session, text)
}

// If there's no room for this draft, an older one mustn't come back in its place.
fn write(area: page.StorageArea, text: Str?) {
  if not Storage.set(area, draft_key, text) { _ = Storage.set(area, draft_key, none) }
}
