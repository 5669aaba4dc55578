// The support desk's view of the groups. It names callers and their files, so it needs a sign-in.
import json
import net
import server/auth
import server/config
import server/http { SignedIn }
import server/verbs { Verbs }
import ./report { Board }

// Serves until the program is told to stop.
pub fn serve(address: net.Address) {
  tokens = config.tokens_from_env("DESK_TOKENS")
  http.serve(
    address.host,
    address.port,
    http.Config { challenge: :basic, max_connections: 256 },
    request => auth.by_basic_token(request.basic(), tokens),
    http.json_errors,
    router => {
      router.read(
        "GET /groups.json",
        (_: SignedIn<Text>) => http.json(200, json.encode(Board.latest().value)),
      )
    },
  )
}
