import system { FakeEnv }

// A scene can't try this, since it takes NAME= to unset the variable.
test "a limit that's set but empty is refused, and one that's unset is no limit"
    with Env = FakeEnv {} {
  expect from_settings().seconds is none
  Env.vars["STALE_AFTER_SECONDS"] = ""
  expect from_settings() fails _
}
