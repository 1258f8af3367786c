// All that the files say about a meeting, once they've been read and checked.
import ./arrears { Charge }
import ./bylaws { Bylaws }
import ./meeting { Meeting }
import ./proxies { Proxy }
import ./roll { Roll }

pub data Records {
  roll: Roll,
  bylaws: Bylaws,
  meeting: Meeting,
  proxies: List<Proxy>,
  ledger: List<Charge> = [],
}
