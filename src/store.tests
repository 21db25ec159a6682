// At this rate a frame is a second, and the night starts at half past the hour.
const night = Timeline { start: Moment.from_seconds(1800), sample_rate: 512, samples: 512 * 7200 }

fn sized(size: Int, score: u32, second: Int = 0) -> Patch {
  body = List.filled(size - 18, u8.wrap(second))
  Patch { first_frame: u32(second + 1), frames: 1, score, low_band: 0, high_band: 0, body }
}

fn after(room: Size, patches: [Patch]) -> Store {
  var store = Store.new(night, room)
  for each in patches { store.offer(each) }
  store
}

fn Store.scores(self) -> List<u32> { @kept.unordered().map(each => each.score).sorted() }

test "a store fills to its last byte" {
  expect after(100, [sized(60, 2), sized(40, 1)]).scores() == [1, 2]
  expect after(99, [sized(60, 2), sized(40, 1)]).scores() == [2]
}

test "the lowest scores go first, and no more of them than it takes" {
  store = after(100, [sized(25, 3), sized(25, 1), sized(25, 4), sized(25, 2), sized(50, 9)])
  expect store.scores() == [3, 4, 9] and store.dropped == [2, 0, 0]
}

test "a patch that can't get enough room evicts nothing" {
  store = after(100, [sized(30, 1), sized(70, 9), each(sized(31, 5), sized(101, 99))])
  expect store.scores() == [1, 9] and store.used == 100 and store.dropped == [1, 0, 0]
}

test "a tie goes to the patch that's already there" {
  store = after(50, [sized(50, 5, second: 9), sized(50, 5, second: each(8, 10))])
  expect store.kept.unordered() == [sized(50, 5, second: 9)]
}

test "an evicted patch is counted in the hour when it was heard" {
  store =
    after(50, [sized(25, 1, second: 1799), sized(25, 1, second: 1800), sized(50, 2, second: 7199)])
  expect store.dropped == [1, 1, 0]
}

test "a store that shrinks evicts the lowest scores, and no more of them than it takes" {
  (bytes, left) = each((10, 3), (11, 2), (40, 2), (41, 1), (70, 1), (71, 0), (100, 0))
  var store = after(100, [sized(30, 2), sized(30, u32.max_value()), sized(30, 0)])
  store.shrink(bytes)
  expect store.scores() == [0, 2, u32.max_value()].last_items(left)
  expect store.room == 100 - bytes and store.used == 30 * left and store.dropped == [3 - left, 0, 0]
}

test "among equal scores, shrinking evicts the latest, and counts it in its hour" {
  var store = after(50, [sized(25, 1, second: 1800), sized(25, 1, second: 1799)])
  store.shrink(1)
  expect store.kept.unordered() == [sized(25, 1, second: 1799)] and store.dropped == [0, 1, 0]
}

test "later patches get only the room that shrinking leaves" {
  var store = after(100, [sized(100, 9)])
  store.shrink(40)
  store.offer_all([sized(61, 5), sized(60, 1)])
  expect store.scores() == [1] and store.dropped == [2, 0, 0]
}

type Score = u32 where it <= 5
type PatchSize = Int where 18 <= it <= 120
type Minute = Int where 0 <= it < 110
type Room = Int where 0 <= it <= 500

type Shrinkage = Int where 0 <= it <= 40

test "it agrees with a sorted list" (
  first_room: Room,
  offers: List<(PatchSize, Score, Minute, Shrinkage)>,
) {
  may_shrink = each(false, true)
  var store = Store.new(night, first_room), room = Int(first_room)
  var best_first = List<Patch>(), dropped = [0, 0, 0]
  for i, (size, score, minute, shrinkage) in offers.first_items(60) {
    offered = sized(size, score, 60 * minute + i)
    store.offer(offered)

    var losers: List<Patch> = [offered]
    if best_first.filter(each => each.score >= score).sum(each => 18 + each.body.size) + size
        <= room {
      losers.clear()
      best_first.push(offered)
      best_first.sort_by(each => (-Int(each.score), each.first_frame))
    }

    if may_shrink and shrinkage <= store.room {
      store.shrink(shrinkage)
      room -= shrinkage
    }

    while best_first.sum(each => 18 + each.body.size) > room {
      losers.push(best_first.remove(best_first.size - 1))
    }

    for loser in losers { dropped[(Int(loser.first_frame) - 1 + 1800) / 3600] += 1 }
    expect store.kept.unordered().sorted_by(each => (-Int(each.score), each.first_frame))
      == best_first
    expect store.dropped.map(count => Int(count)) == dropped
  }
}
