// A sender's address can be forged, so the server sends a token to it first, and starts a download
// only if that comes back. It remembers nothing in between.
import siphash
import ./wire { Token }

// A token works in the period that it was issued in, and in the next.
const period = 1m

pub type Issuer { key: [u8; 16] }

pub fn Issuer.new() -> Issuer { Issuer { key: random_key() } }

pub fn random_key() -> [u8; 16] {
  var key = [u8(0); 16]
  for edit byte in key { byte = u8(Random.below(256)) }
  key
}

pub fn Issuer.issue(self, address: Str, now: Duration) -> Token { @token(address, now / period) }

pub fn Issuer.accepts(self, token: Token, address: Str, now: Duration) -> Bool {
  token == @token(address, now / period) or token == @token(address, now / period - 1)
}

fn Issuer.token(self, address: Str, period_number: Int) -> Token {
  Token(siphash.siphash(@key, "{period_number} {address}"))
}

test "a token works for one address, at one server, for one to two minutes" {
  issuer = Issuer { key: [1; 16] }
  token = issuer.issue("10.0.0.1:500", 59s)
  expect issuer.accepts(token, "10.0.0.1:500", 119s)
  expect not issuer.accepts(token, "10.0.0.1:500", 120s)
  expect not issuer.accepts(token, "10.0.0.1:501", 59s)
  expect not Issuer { key: [2; 16] }.accepts(token, "10.0.0.1:500", 59s)
}
