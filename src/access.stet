// Who is calling, and which rows they may reach. Only this module can make a caller or name a
// table, so a handler can't forget whose the rows are. A request meets its parts in this order:
// - sign_in finds whose token it has.
// - callers admits them as the kind of caller that the handler takes.
// - locks has what a writer takes as it's admitted, and the second check of its token.
// - rows gives each kind of caller the rows of each table that it may read or write.
part access/sign_in, access/callers, access/locks, access/rows

import error
import json { Json }
import keys
import sql { Row }
import server/auth
import server/db { Tx }
import server/http { SignedIn, Staff }
import server/row
import server/row_ids { Id }
import server/tables
import server/verbs
