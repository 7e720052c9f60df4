// Who is calling, and which rows they may reach. A statement takes each table from one of this
// module's functions, so a handler can't forget the rule.
//
// Each job has a file in access/. They're parts of one module, so that package.stet can keep the
// tables to it, and no other code can make a permission.

import error
import json { Json }
import keys
import settings
import sql { Row }
import server/auth
import server/config
import server/db { Tx }
import server/http { SignedIn, Staff }
import server/row
import server/row_ids
import server/tables
import server/verbs

part access/sign_in, access/admin, access/token_locks, access/permissions, access/rows
part access/standing, access/starts
