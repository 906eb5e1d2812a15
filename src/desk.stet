// Reception's desk. Its files are parts of one module, since an export's address has its module's
// name in it. A new address would break any page that's left open during an upgrade.
import calls { Seen }
import server/backend { Now, Staff, Tx, User }
import ../share/school_time
import ./access
import ./alerts
import ./change_rules
import ./conversation
import ./marks
import ./paging { Page }
import ./roles { reception_rank }
import ./rows { Act, Decision, Entry, Message, Note, Notice }
import ./shown { Basis, Heading, Row }
import ./standing
import ./state { State }
import ./tally { DoorTally, Tally }
import ./threads

part desk/reading, desk/acting, desk/deciding
