// When a live book has gone unheard from for too long to be shown.
import settings
import ./store { AgedBook }

const max_seconds = 86_400

pub type Seconds = Int where 1 <= it <= max_seconds

// None means that there's no limit.
pub data AgeLimit { seconds: Seconds? }

pub fn from_settings() -> AgeLimit {
  seconds = settings.int("STALE_AFTER_SECONDS", 1, max_seconds)

  // The library takes an empty value as unset, which here would quietly turn the limit off.
  if seconds is none and Env.get("STALE_AFTER_SECONDS") is not none {
    fail settings.invalid("STALE_AFTER_SECONDS", "it's set but empty")
  }

  AgeLimit { seconds }
}

// It goes by the whole milliseconds that callers are shown.
pub fn AgeLimit.is_stale(self, found: AgedBook) -> Bool {
  claim result
    == (found.row.resyncing_since is none
      and @seconds is some(limit)
      and found.age >= Duration.from_ms(limit * 1_000 + 1))

  found.row.is_live() and @seconds is some(seconds) and found.age.ms() > seconds * 1_000
}
