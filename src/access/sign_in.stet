// Whose token a request has.
part of access

// In order of rank, since the library knows a role by its number.
pub type Role = company | network
pub Role is Json
pub Role is Row

// A migration adds this account, which is network staff.
pub const admin_id = AccountId(1)

// What a request's token says of whoever sent it. The issuer is read along with the token, since
// the account may have another by the time that the request is handled. ADMIN_TOKEN has no hash.
pub data Bearer { account_id: AccountId, token_issued_by: AccountId, token_hash: [u8; 32]? }

fn Bearer.id(self) -> Text { "{@account_id}" }

data TokenOwner is Row { id: AccountId, role: Role, token_issued_by: AccountId? }

// The admin's token is a setting. Every other is stored, as its hash.
pub fn sign_in(request: http.SignInRequest, admin_token: keys.Key) -> auth.SignIn<Bearer> {
  proof = auth.verify_key("ADMIN_TOKEN", request.bearer(), admin_token) catch e {
    return auth.key_unavailable(e)
  }

  if proof is not none {
    admin = Bearer { account_id: admin_id, token_issued_by: admin_id, token_hash: none }
    return auth.by_proof_lookup_with_id(proof, _ => :found(admin, Int(Role.network)), Bearer.id)
  }

  auth.by_hash_with_id(request.bearer(), hash => bearer_of(hash), Bearer.id)
}

fn bearer_of(token_hash: [u8; 32]) -> auth.LookupResult<Bearer> {
  // Whatever the database holds, only ADMIN_TOKEN acts as account 1.
  claim if succeeds and result is :found(bearer, _) { bearer.account_id != AccountId(1) }

  owner = Accounts.whole().find_by_token<TokenOwner>("token_hash", token_hash) else return :unknown
  if owner.id == admin_id { return :unknown }

  token_issued_by = owner.token_issued_by else panic("the database gives every token an issuer")
  :found(Bearer { account_id: owner.id, token_issued_by, token_hash }, Int(owner.role))
}
