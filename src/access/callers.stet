// The four kinds of caller. Each is evidence of what has been checked and locked.
// - A Viewer reads, and holds no lock.
// - A Manager changes one company's register, and holds that company's lock.
// - A Decider acts on an offer, and holds both parties' locks once it has found that.
// - A Registrar changes companies and accounts, and holds the lock on their own token.
part of access

// Someone who reads the register. Network staff have no company, and may read every company's.
pub check Viewer { pub account_id: AccountId, pub company_id: CompanyId? }

data Employment is Row { id: AccountId, company_id: CompanyId? }

fn viewer_of(edit tx: Tx, by: SignedIn<Bearer>) -> Viewer {
  account =
    tx.find<Employment>(Accounts.rows(), by.id.account_id) else panic("an account is never deleted")
  Viewer { account_id: account.id, company_id: account.company_id }
}

pub Viewer is verbs.Caller<Bearer> {
  checks = ["account"]
  may_write = false  // Nothing keeps their token from being revoked.
  fn admit(take by: SignedIn<Bearer>, _given: (), edit tx: Tx) -> Viewer { viewer_of(edit tx, by) }
}

// Lets a party to an offer read the seller's or the buyer's register, to see whether the offer is
// up to date. This checks nothing, so package.stet limits who may call it.
pub fn Viewer.looking_at(self, company_id: CompanyId) -> Viewer {
  Viewer { account_id: @account_id, company_id }
}

// Someone who approves, revises or cancels an offer. Their token is checked once its parties are
// locked, by `offers.find_for_update`.
pub check Decider { pub viewer: Viewer, pub bearer: Bearer }

pub Decider is verbs.Caller<Bearer> {
  checks = ["account"]

  fn admit(take by: SignedIn<Bearer>, _given: (), edit tx: Tx) -> Decider {
    claim if succeeds { result.bearer == by.id }
    claim if succeeds and result.viewer.company_id is none {
      keep_token(id: by.id.account_id) returned _
    }

    viewer = viewer_of(edit tx, by)
    if viewer.company_id is none { keep_token(edit tx, by.id.account_id) }
    Decider { viewer, bearer: by.id }
  }
}

// Lets a party to an offer change the seller's or the buyer's register, to do what its decision
// calls for. `offers.find_for_update` has to have locked that company already. This checks nothing,
// so package.stet limits who may call it, and main.stet claims that they've done so.
pub fn Decider.manage_locked_party(self, company_id: CompanyId) -> Manager {
  Manager { account_id: @viewer.account_id, company_id }
}

// Someone who may change one company's register. Their transaction has locked the company, so
// nobody else changes it until they commit.
pub check Manager { pub account_id: AccountId, pub company_id: CompanyId }

pub Manager is verbs.Caller<Bearer> {
  checks = ["company"]

  fn admit(take by: SignedIn<Bearer>, _given: (), edit tx: Tx) -> Manager {
    claim if succeeds { lock_company(id: result.company_id) returned _ }
    claim after lock_company(_, _) returned _ { fails or check_token(bearer: by.id) returned _ }

    viewer = viewer_of(edit tx, by)
    company_id = viewer.company_id else fail error.forbidden("only a company's people may do that")
    lock_company(edit tx, company_id)
    check_token(edit tx, by.id)
    Manager { account_id: viewer.account_id, company_id }
  }
}

pub fn Manager.as_viewer(self) -> Viewer {
  Viewer { account_id: @account_id, company_id: @company_id }
}

// A member of network staff who may change companies and accounts. Their token works, and nobody
// else can revoke or replace it until they commit.
pub check Registrar { pub account_id: AccountId }

// To change an account's token, name it in `changing`. Call this before locking any company. Tokens
// are locked in the order of their accounts, so staff who revoke each other can't deadlock.
pub fn as_registrar(edit tx: Tx, staff: Staff<Bearer>, changing: AccountId? = none) -> Registrar {
  claim if succeeds { keep_token(id: staff.id.account_id) returned _ }
  claim if succeeds and changing is some(id) { lock_token(id: id) returned _ }
  claim after keep_token(_, _) returned _ { fails or check_token(bearer: staff.id) returned _ }

  own_id = staff.id.account_id
  if changing is some(id) and id <= own_id { lock_token(edit tx, id) }
  keep_token(edit tx, own_id)
  if changing is some(id) and id > own_id { lock_token(edit tx, id) }
  check_token(edit tx, staff.id)
  Registrar { account_id: own_id }
}

// Lets network staff add to a company's history. It would let them change its register too, so
// package.stet limits who may call it.
pub fn Registrar.lock_and_manage(self, edit tx: Tx, company_id: CompanyId) -> Manager {
  claim if succeeds { lock_company(id: result.company_id) returned _ }

  lock_company(edit tx, company_id)
  Manager { account_id: @account_id, company_id }
}
