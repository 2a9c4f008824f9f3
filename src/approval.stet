// Who may create an exercise. Only this module can read the academy's key.
import error
import settings
import sha256
import server/http { Request }

const min_key_chars = 16
const blanks = ascii_set(" \t")

// With no key, any member may.
pub type Policy { key: settings.Secret? }

pub fn Policy.from_settings() -> Policy {
  // `settings` takes an empty variable for an unset one, which here would let everyone in.
  key = settings.secret("INSTRUCTOR_KEY")
  is_set = key is not none or Env.names().has("INSTRUCTOR_KEY")
  if is_set and (key?.expose().char_count() else 0) < min_key_chars {
    fail settings.invalid("INSTRUCTOR_KEY", "must have at least {min_key_chars} characters")
  }

  if key is some(secret) { check_sendable(secret.expose()) }
  Policy { key }
}

// HTTP drops the blanks around a header's value, and a tab is the only control character in one.
fn check_sendable(key: Str) {
  if key.trim_chars(blanks) != key {
    fail settings.invalid("INSTRUCTOR_KEY", "can't begin or end with a space or a tab")
  }

  if key.split('\t').any(part => part.has_controls()) {
    fail settings.invalid(
      "INSTRUCTOR_KEY",
      "can't have a control character, such as a carriage return or a line feed",
    )
  }
}

// `State.add_exercise` takes one of these, so no route can skip the key.
pub check Approval {}

// Fails with a 403 if there's a key, and the request doesn't have it.
pub fn approve(request: Request) -> Approval {
  // A header that's sent twice has no one value.
  sent = request.header_bytes("instructor-key") catch error.Error { status: 400, .. } { none }
  settings.Given<Policy>.get().approve(sent)
}

fn Policy.approve(self, sent: List<u8>?) -> Approval {
  claim succeeds == (@key is none or (@key is some(key) and sent == key.expose().exact_bytes()))

  key = @key else return Approval {}
  if sent is some(bytes) and sha256.constant_time_eq(bytes, key.expose().exact_bytes()) {
    return Approval {}
  }

  fail error.forbidden("creating an exercise takes the Instructor-Key", code: "not_approved")
}
