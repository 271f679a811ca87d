import io

// Tells the test runner that this script can't run on this machine.
pub fn skip(reason: Str) {
  file = Env.get("SKIP_FILE") else panic("SKIP_FILE isn't set")
  io.save("{file}", reason)
}
