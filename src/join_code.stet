// The code that a ship needs to join, if the operator has set one.
import error
import settings
import sha256
import server/account
import server/http { Request }
import server/rate

// Only the hash is kept, so no reply or log can show the code.
pub type JoinCode { hash: [u8; 32]? }

const min_chars = 8

pub fn from_settings() -> JoinCode {
  // `has` takes an empty setting for none, which here would let anyone join.
  is_set = settings.has("JOIN_CODE") or Env.names().has("JOIN_CODE")
  if not is_set { return JoinCode { hash: none } }
  if settings.secret("JOIN_CODE") is some(code) and code.expose().char_count() >= min_chars {
    return JoinCode { hash: sha256.sha256(code.expose()) }
  }

  fail settings.invalid("JOIN_CODE", "it must have at least {min_chars} characters")
}

// This leaves room for the slips of several crews that share an address.
const wrong_guesses = rate.Rate { name: "wrong_join_codes", n: 60, per: 1h, burst: 30 }

fn bad_code() -> error.Error {
  error.forbidden("joining needs the right code", code: "bad_code")
}

// Fails unless the request may join.
pub fn JoinCode.admit(self, request: Request) {
  claim if @hash is none { succeeds }
  claim if succeeds and @hash is some(hash) {
    any account.text_in(_, _) returned sent { sha256.sha256(sent) == hash }
  }

  hash = @hash else return
  sent = account.text_in(request, "code") catch error.Error { status: 400, .. } { fail bad_code() }

  // The guess is charged first, or a guesser who's over the limit could still tell the right code.
  source = "{request.source()}"
  charge =
    rate.try_charge(wrong_guesses, source, 1) else fail rate.over_limit_error(wrong_guesses, source)
  if not sha256.constant_time_eq(sha256.sha256(sent), hash) {
    rate.commit(charge)
    fail bad_code()
  }

  rate.refund(wrong_guesses, charge)
}
