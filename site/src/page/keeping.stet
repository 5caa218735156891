// The summer that the browser keeps. A storage.slot would follow other tabs, and a game mustn't.
import widgets/toasts
import ../rules/progress { Progress }

const key = "summer"

var has_warned = false

// This is none if something is saved, and it can't be read.
pub fn load() -> Progress? {
  Progress.from_text(Storage.get(:local, key) else return Progress())
}

// It's all under one key, so two tabs can't leave a mixture.
pub fn save(kept: Progress) { store(kept.to_text()) }

// With nothing saved, the summer is a new player's. This works even when the storage is full.
pub fn forget() { store(none) }

fn store(text: Str?) {
  if Storage.set(:local, key, text) or @has_warned { return }
  @has_warned = true
  warn("This browser won't save, so your summer isn't being saved.")
}

// The player may be looking elsewhere, so this stays until it's dismissed.
pub fn warn(words: Str) { toasts.show(words, kind: :warning, duration: 0s) }
