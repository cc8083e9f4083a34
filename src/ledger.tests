type Small = u8 where it < 5

type Event = cut(xid: Small, lsn: Small) | print(xid: Small, lsn: Small)

test "a commit overtakes the others that were cut off at or before it" (events: List<Event>) {
  var ledger = Ledger(), announced = List<(Xid, Lsn)>()
  for event in events {
    match event {
      :cut(xid, lsn) => {
        ledger.miss(xid, lsn)
        announced.push((xid, lsn))
      }
      :print(xid, lsn) => {
        overtaken = announced.filter(((other, at)) => other != xid and at <= lsn)
        expect ledger.overtaken_by(xid, lsn) == overtaken.min_by(((other, at)) => (at, other))?.0
        ledger.record(xid, lsn)
        announced.retain(((other, _)) => other != xid)
      }
    }
  }
}
