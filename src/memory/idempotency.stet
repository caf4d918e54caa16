// Rations idempotency keys, since the store keeps each one in memory.
import server/http { Request, SignedIn }
import server/rules
import ./levels { no_room }

// About the most that the store keeps for an idempotency key, once memory is half full.
const key_bytes = 3_000

// What a request's key will take, or 0 if it has none.
pub fn bytes_for_key(request: Request) -> Int {
  key = request.header("idempotency-key") catch _ { none }  // The store refuses a malformed one.
  if key is none { 0 } else { key_bytes }
}

// The caller of a write that must never be refused, and does no harm if it's made twice.
pub fn without_key_if_no_room(caller: SignedIn<Text>) -> rules.Actor<Text> {
  actor = rules.caller(caller)
  if levels.is_past(:keys_ignored) { actor.ignore_idempotency_key() } else { actor }
}

// Call this before a write that anyone may repeat without end, each time with a new key.
pub fn refuse_key_if_no_room(request: Request) {
  if bytes_for_key(request) > 0 and levels.is_past(:keys_refused) { fail no_room() }
}
