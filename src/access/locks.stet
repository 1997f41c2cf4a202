// The locks that a write holds until its commit. Take staff's tokens first and then companies, each
// in order of id, so that two writes can't deadlock.
part of access

// Waits until nobody else is changing the company's register, and keeps others out until the
// commit. What was read before the wait may have changed. In a snapshot this does nothing, and the
// library does admit a caller in one, before it reads a large body.
pub fn lock_company(edit tx: Tx, id: CompanyId) { _ = tx.one<Text>("select lock_company({id})") }

// The key of an account's advisory lock is its id plus this, which keeps it apart from other locks.
// A row's lock wouldn't do, since overlapping writes could share that for ever.
const token_locks = 7_300_000_000_000_000_000

// Keeps others from changing the account's token until the commit. Its own writes don't take turns.
fn keep_token(edit tx: Tx, id: AccountId) {
  _ = tx.one<Text>("select pg_advisory_xact_lock_shared({token_locks}::bigint + {id})")
}

// Waits for whoever is keeping or changing the account's token, and holds them off until the
// commit.
fn lock_token(edit tx: Tx, id: AccountId) {
  _ = tx.one<Text>("select pg_advisory_xact_lock({token_locks}::bigint + {id})")
}

// Refuses a token that has been revoked or replaced since it signed in. A write calls this once it
// has a lock that those have to wait for, so the token then lasts until the commit. That's the
// company's lock for its people, and `keep_token` for network staff.
pub fn check_token(edit tx: Tx, bearer: Bearer) {
  hash = bearer.token_hash else return
  holder = tx.one<AccountId>("select id from {Accounts.rows()} where token_hash = {hash}")
  if holder is none { fail error.new(401, "sign in to do this") }
}
