// Keeps a refusal from getting in the way of a retry.
import error
import server/http { Request, Response, SignedIn }
import ./state { database }

// Fails with `refusal`, unless the request repeats one that was saved under its idempotency key.
// Then it returns the first reply. Only a write recognizes a retry, so this makes one that can only
// fail.
pub fn first_reply_or_fail(
  request: Request,
  caller: SignedIn<Text>,
  refusal: error.Error,
) -> Response {
  database.write(request, caller, (_, _) => fail refusal)
}
