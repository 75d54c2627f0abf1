import ./samples { crowded_chart }

fn parcel_of(edition: Edition) -> Parcel { Parcel(1, :whole(crowded_chart(edition, :final, 150))) }

fn Parcel.at(self, index: Int) -> Block { @block(u16(index)) else panic("no such block") }

test "a payload comes out exactly when every block has gone in" (arrivals: List<(Bool, u8)>) {
  parcel = parcel_of(1)
  other = parcel_of(2)
  count = Int(parcel.transfer.block_count)
  var assembly = Assembly(parcel.transfer), seen = Set<Int>()
  for (is_stray, number) in arrivals + List.filled_by(count, i => (false, u8(i))) {
    index = Int(number) % count
    assembly.add(if is_stray { other.at(index) } else { parcel.at(index) })
    if not is_stray { seen.add(index) }
    expect assembly.payload() == if seen.size == count { parcel.payload } else { none }
  }
}

test "the first missing blocks are asked for" {
  parcel = parcel_of(1)
  var assembly = Assembly(parcel.transfer)
  for index in [0, 2] { assembly.add(parcel.at(index)) }
  expect assembly.wanted() == [1, 3, 4, 5, 6, 7, 8, 9]
  expect parcel.block(parcel.transfer.block_count) is none
}

test "a damaged block spoils the payload" {
  parcel = parcel_of(1)
  var assembly = Assembly(parcel.transfer)
  for index in 0..parcel.transfer.block_count { assembly.add(parcel.at(index)) }
  assembly.add(Block { ..parcel.at(3), bytes: [1, 2, 3] })
  expect assembly.payload() is none
}
