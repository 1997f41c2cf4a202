// A mobile money operator's register, which transfers shops between managing companies. Any number
// of copies can share the database. NOTES.md lists the rules that must always hold.

import cores
import error
import json
import keys
import settings
import system
import server/config
import server/db { Db }
import server/http
import ./access { AccountId, Bearer, Role }
import ./accounts
import ./assembly
import ./branches
import ./companies
import ./database
import ./decisions
import ./handover
import ./history
import ./links
import ./offer_routes
import ./offers
import ./resources
import ./shops
import ./vetting

// Whichever route calls for a handover, the caller is network staff, the offer only lacks their
// approval, and the deal is that offer's. The same transaction has found it to be up to date.
claim before handover.carry_out(_, deal) inside db.change {
  any offers.find_for_update(_, decider, _) returned offer {
    decider.viewer.company_id is none
      and offer.heading.status is :awaiting_network
      and deal.offer_id == offer.heading.id
      and deal.seller.company_id == offer.heading.seller_id
      and deal.buyer.company_id == offer.heading.buyer_id
      and some(deal.buyer_branch_id) == offer.heading.buyer_branch_id
      and identical(deal.contents, offer.shown())
      and deal.seller_replacements == offer.seller_replacements.value
      and deal.buyer_replacements == offer.buyer_replacements.value
  }
}

claim before handover.carry_out(_, deal) inside db.change {
  any assembly.would_differ(_, seller, contents, named) returned false {
    seller.company_id == some(deal.seller.company_id)
      and identical(contents, deal.contents)
      and named == deal.seller_replacements + deal.buyer_replacements
  }
}

// It did that with both companies locked, so the register can't have changed since.
claim before handover.carry_out(_, deal) inside db.change {
  after offers.find_for_update(_, _, _) returned _ {
    any assembly.would_differ(_, _, contents, _) returned false {
      identical(contents, deal.contents)
    }
  }
}

// Under the same locks, it has found that neither company has a replacement that would be refused.
claim before handover.carry_out(_, deal) inside db.change {
  after offers.find_for_update(_, _, _) returned _ {
    any vetting.would_refuse(_, namer, contents, named) returned false {
      namer.side is :seller
        and namer.company.company_id == some(deal.seller.company_id)
        and identical(contents, deal.contents)
        and named == deal.seller_replacements
    }
  }
}

claim before handover.carry_out(_, deal) inside db.change {
  after offers.find_for_update(_, _, _) returned _ {
    deal.buyer_replacements.is_empty()
      or any vetting.would_refuse(_, namer, contents, named) returned false {
        namer.side is :buyer
          and namer.company.company_id == some(deal.buyer.company_id)
          and identical(contents, deal.contents)
          and named == deal.buyer_replacements
      }
  }
}

// Apart from account 1, nobody completes a sale on an approval that came with a token they issued.
claim before handover.carry_out(_, deal) inside db.change {
  any offers.find_for_update(_, decider, _) returned offer {
    deal.offer_id == offer.heading.id
      and deal.seller.account_id == decider.viewer.account_id
      and (decider.viewer.account_id == AccountId(1)
        or offer.seller_token_issued_by != some(decider.viewer.account_id)
          and offer.buyer_token_issued_by != some(decider.viewer.account_id))
  }
}

// A caller reads another company's register only once it has found an offer that the company made,
// or has named replacements for as its buyer.
claim before access.Viewer.looking_at(viewer, company_id) {
  any offers.find(_, finder, _) returned offer {
    finder.account_id == viewer.account_id
      and finder.company_id == viewer.company_id
      and (company_id == offer.heading.seller_id
        or company_id == offer.heading.buyer_id and not offer.buyer_replacements.value.is_empty())
  }
}

// A caller acts for a company only once it has found an offer, which that company is a party to.
// Finding it has locked both parties.
claim before access.Decider.manage_locked_party(decider, company_id) inside db.change {
  any offers.find_for_update(_, finder, _) returned offer {
    finder.viewer.account_id == decider.viewer.account_id
      and finder.viewer.company_id == decider.viewer.company_id
      and (company_id == offer.heading.seller_id or company_id == offer.heading.buyer_id)
  }
}

fn add_routes(edit router: http.Router<Bearer>) {
  companies.add_routes(edit router)
  accounts.add_routes(edit router)
  branches.add_routes(edit router)
  shops.add_routes(edit router)
  history.add_routes(edit router)
  resources.add_routes(edit router)
  links.add_routes(edit router)
  offer_routes.add_routes(edit router)
  decisions.add_routes(edit router)
  router.health("/healthz", () => true)
}

// An error's message is logged, so it can't hold a name. A refusal that has to give one goes on in
// a sentence, which only the caller gets.
fn reply_to_error(request: http.Request, e: error.Error) -> http.Response {
  if e.status == 422 and e.sentence() is some((sentence, [(placeholder, value)])) {
    message = "{e.public_message()}, {sentence.replace("\{{placeholder}}", value)}"
    return http.json(422, json.object().put("error", message).put("code", e.client_code()).finish())
  }

  http.json_errors(request, e)
}

// HOSTS lists the names that the server answers to, and DATABASE_URL names the database.
fn main() {
  system.private_file_modes()  // so that this machine's other users can't read what it saves
  host = settings.host("HOST") else "127.0.0.1"
  port = settings.port("PORT") else 8080
  admin_token = Keys.get("ADMIN_TOKEN") else fail config.invalid("ADMIN_TOKEN", "it isn't set")
  if not keys.has_min_size(admin_token, 16) {
    fail config.invalid("ADMIN_TOKEN", "it's under 16 bytes, so it could be guessed")
  }

  http_config = http.Config {
    max_body: 65_536,
    staff_role: Int(Role.network),
    time_limit: offer_routes.time_limit,
  }

  // Check the settings first, since a migration can't be undone.
  http_config.validate(host)

  // A write locks the companies that it changes before it reads their registers, across all copies
  // of the server. So what a handler has checked is still true when it commits. Serializable
  // transactions would need no locks, but a large handover would lose to every shorter write.
  var opened = db.open_from_settings(db.all_read_committed())
  opened.migrate<database.Migrations>()

  // Up to four cores serve requests. They share what's created above, and the database's
  // connections. Each has its own copy of anything that's created inside this call.
  cores.each(config.core_count(port), _ => {
    with Db = opened {
      http.serve(
        host,
        port,
        http_config,
        request => access.sign_in(request, admin_token),
        reply_to_error,
        add_routes,
      )
    }
  })
}
