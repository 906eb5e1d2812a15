// Reception's desk. Its files are parts of one module, since an export's address has the module's
// name, and a page that's open during an upgrade still calls the old one.
import calls { Seen }
import server/backend { Now, Staff, Tx, User }
import ../share/school_time
import ./access
import ./alerts
import ./change_rules
import ./conversation
import ./marks
import ./paging { Page }
import ./roles { reception_rank }
import ./rows { Act, Decision, Entry, Message, Note, Notice }
import ./shown { Basis, Heading, Row }
import ./standing
import ./state { State }
import ./tally { DoorTally, Tally }
import ./threads

part desk/reading, desk/acting, desk/deciding
