// The summer that the browser keeps. A storage.slot would follow other tabs, and a game mustn't.
import widgets/toasts
import ../rules/progress { Progress }

const key = "summer"

const refused_notice = "This browser won't save, so your summer isn't being saved."

const behind_notice =
  "Your summer has changed in another tab, so this one isn't being saved. Reload to pick it up."

// `known` is the text that this tab opened or last saved. The tab `is_behind` from when it finds
// that another has saved, until it next saves or starts over.
pub type Keeper { known: Text?, is_behind: Bool = false, was_refused: Bool = false }

pub fn Keeper.new() -> Keeper {
  claim last Storage.get(:local, key) returned saved and result.known == saved

  Keeper { known: Storage.get(:local, key) }
}

// What this tab opened or last saved, or a new player's if that was nothing. It's none if it can't
// be read.
pub fn Keeper.known_progress(self) -> Progress? {
  Progress.from_text(@known else return Progress())
}

// It's all under one key, so two tabs can't leave a mixture.
pub fn Keeper.save(edit self, latest: Progress) {
  // No tab replaces a summer that another has saved since.
  claim before Storage.set(_, _, _) {
    last Storage.get(:local, key) returned saved and (saved is none or saved == old @known)
  }

  // Otherwise it does try to save, and only what it has saved counts as its own.
  claim last Storage.get(:local, key) returned saved
    and ((saved is not none and saved != old @known)
      or Storage.set(:local, key, latest.to_text()) called)
  claim @known == if Storage.set returned true { some(latest.to_text()) } else { old @known }

  saved = Storage.get(:local, key)
  if saved is none or saved == @known { return @store(latest.to_text()) }
  if not @is_behind { warn(behind_notice) }
  @is_behind = true
}

// With nothing saved, the summer is a new player's. This works even when the storage is full.
pub fn Keeper.forget(edit self) {
  claim before Storage.set(_, _, text) { text is none }
  claim @known == if Storage.set returned true { none } else { old @known }

  @store(none)
}

fn Keeper.store(edit self, text: Str?) {
  if Storage.set(:local, key, text) {
    (@known, @is_behind) = (text, false)
  } else if not @was_refused {
    @was_refused = true
    warn(refused_notice)
  }
}

// The player may be looking elsewhere, so this stays until it's dismissed, and isn't said again
// before then.
pub fn warn(words: Str) {
  if Window.find(".toast", "").any(((text, _)) => text.contains(words)) { return }
  toasts.show(words, kind: :warning, duration: 0s)
}
