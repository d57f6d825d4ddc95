// When a live book has gone unheard from for too long to be shown.
import settings
import ./store { AgedBook }

// None means that there's no limit.
pub data AgeLimit { seconds: Int? }

pub fn from_settings() -> AgeLimit {
  seconds = settings.int("STALE_AFTER_SECONDS", 1, 86_400)

  // The library takes an empty value as unset, which here would quietly turn the limit off.
  if seconds is none and Env.get("STALE_AFTER_SECONDS") is not none {
    fail settings.invalid("STALE_AFTER_SECONDS", "it's set but empty")
  }

  AgeLimit { seconds }
}

// It goes by the whole milliseconds that callers are shown.
pub fn AgeLimit.is_stale(self, found: AgedBook) -> Bool {
  found.row.is_live() and @seconds is some(seconds) and found.age.ms() > seconds * 1_000
}
