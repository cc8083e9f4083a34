// Finds the open transactions that hold a change under a savepoint's id, without visiting them all.
// Only a damaged stream has more than one for an id.
import ./protocol { Xid }

pub type Holders { by_savepoint: Map<Xid, Set<Xid>> = Map() }
  claim every _, xids in @by_savepoint { not xids.is_empty() }

pub fn Holders.new() -> Holders {
  claim every savepoint: Xid {
    every xid: Xid { not result.has(savepoint, xid) }
  }

  Holders {}
}

pub spec fn Holders.has(self, savepoint: Xid, xid: Xid) -> Bool {
  opaque

  @by_savepoint.get(savepoint) is some(xids) and xids.has(xid)
}

pub fn Holders.has_any(self, savepoint: Xid) -> Bool {
  claim result == any xid: Xid { @has(savepoint, xid) }

  @by_savepoint.has(savepoint)
}

pub fn Holders.add(edit self, savepoint: Xid, xid: Xid) {
  claim every id: Xid {
    every holder: Xid {
      @has(id, holder) == ((old self).has(id, holder) or (id == savepoint and holder == xid))
    }
  }

  @by_savepoint.get_or_insert(savepoint, Set()).add(xid)
}

pub fn Holders.remove(edit self, savepoint: Xid, xid: Xid) {
  claim every id: Xid {
    every holder: Xid {
      @has(id, holder) == ((old self).has(id, holder) and not (id == savepoint and holder == xid))
    }
  }

  edit xids = @by_savepoint.get(savepoint) else return
  xids.swap_remove(xid)
  if xids.is_empty() { @by_savepoint.swap_remove(savepoint) }
}
