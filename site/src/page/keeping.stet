// The summer that the browser keeps. A storage.slot would follow other tabs, and a game mustn't.
import widgets/toasts
import ../rules/progress { Progress }

const key = "summer"

// `known` is the text that this tab opened or last saved.
pub type Keeper { known: Text?, has_warned: Bool = false }

pub fn Keeper.new() -> Keeper {
  claim last Storage.get(:local, key) returned saved and result.known == saved

  Keeper { known: Storage.get(:local, key) }
}

// This is none if something was saved, and it can't be read.
pub fn Keeper.summer(self) -> Progress? { Progress.from_text(@known else return Progress()) }

// It's all under one key, so two tabs can't leave a mixture.
pub fn Keeper.save(edit self, kept: Progress) {
  // No tab replaces a summer that another has saved since.
  claim before Storage.set(_, _, _) {
    last Storage.get(:local, key) returned saved and (saved is none or saved == old @known)
  }

  // Otherwise it does try to save, and only what it has saved counts as its own.
  claim last Storage.get(:local, key) returned saved
    and ((saved is not none and saved != old @known)
      or Storage.set(:local, key, kept.to_text()) called)
  claim @known == if Storage.set returned true { some(kept.to_text()) } else { old @known }

  @store(kept.to_text())
}

// With nothing saved, the summer is a new player's. This works even when the storage is full.
pub fn Keeper.forget(edit self) { @store(none) }

fn Keeper.store(edit self, text: Str?) {
  if Storage.set(:local, key, text) {
    @known = text
  } else if not @has_warned {
    @has_warned = true
    warn("This browser won't save, so your summer isn't being saved.")
  }
}

// The player may be looking elsewhere, so this stays until it's dismissed.
pub fn warn(words: Str) { toasts.show(words, kind: :warning, duration: 0s) }
