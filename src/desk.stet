// The support desk's view of the groups. It names callers and their files, so it needs a sign-in.
import error
import json
import net
import server/auth
import server/config
import server/http { SignedIn }
import server/page
import server/verbs { Verbs }
import ./desk_page
import ./report { Board }

// Serves until the program is told to stop.
pub fn serve(address: net.Address) {
  tokens = config.tokens_from_env("DESK_TOKENS")
  http.serve(
    address.host,
    address.port,
    http.Config { max_connections: 256 },
    request => auth.by_basic_token(request.basic(), tokens),
    render_error,
    router => {
      router.read(
        "GET /",
        (_: SignedIn<Text>) => page.html(200, desk_page.render(Board.latest().value)),
      )
      router.read(
        "GET /groups.json",
        (_: SignedIn<Text>) => http.json(200, json.encode(Board.latest().value)),
      )
    },
  )
}

// The header has a browser ask for the name and token.
fn render_error(request: http.Request, failure: error.Error) -> http.Response {
  response = http.json_errors(request, failure)
  if failure.status == 401 {
    response.header("www-authenticate", `Basic realm="support desk"`)
  } else {
    response
  }
}
