// Who is calling. Everyone who has a token shares the one index.
import server/auth
import server/config
import server/http

pub const indexer_role = 0
pub const editor_role = 1

pub type Team { indexers: config.Tokens, editors: config.Tokens }

pub fn Team.from_settings() -> Team {
  Team {
    indexers: config.tokens_from_env("INDEXER_TOKENS"),
    editors: config.tokens_from_env("EDITOR_TOKENS"),
  }
}

// Indexers come first, so a token that's in both lists by mistake gets the lesser role.
pub fn Team.sign_in(self, request: http.SignInRequest) -> auth.SignIn<Text> {
  if auth.verify_token(request.bearer(), @indexers) is some(proof) {
    return auth.by_proof(proof, indexer_role)
  }

  auth.by_proof(auth.verify_token(request.bearer(), @editors), editor_role)
}
