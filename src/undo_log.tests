type SmallRank = u32 where it <= 4
type Step = push(SmallRank) | roll_back(SmallRank)

test "an undo log agrees with a plain list" (steps: List<Step>) {
  var log = UndoLog<Int>(), model = List<(Rank, Int)>()
  for number, step in steps {
    match step {
      :push(rank) => {
        log.push(Entry { rank, item: number })
        model.push((rank, number))
      }
      :roll_back(savepoint) => {
        log.roll_back(savepoint)
        model.retain(((rank, _)) => rank < savepoint)
      }
    }
  }

  expect log.into_items() == model.map(((_, number)) => number)
}

test "ranks keep their order when ids wrap around" {
  transaction: Xid = 0xffff_fffe
  expect rank(transaction, transaction) == 0
  expect 0 < rank(transaction, 0xffff_ffff) < rank(transaction, 3)
}
