import ./app { App }
import ./screens { first_trade, press }

fn entry_after(keys: Str) -> Entry {
  var app = App.new(7, best: 30)
  _ = press(edit app, keys)
  Entry { record: app.record(), played: Moment.from_ms(1_800_000_000_000) }
}

test "an entry reads back as it was written" {
  entry = entry_after(each("", first_trade + "\rhh\rp", first_trade + "wy"))
  expect Entry.from_bytes(entry.to_bytes(), 7) == entry
}

test "an entry that's cut short anywhere, made longer or has any one byte changed isn't read" {
  whole = entry_after(each("", first_trade)).to_bytes()
  for at in 0..whole.size {
    expect Entry.from_bytes(whole[..at], 7) is none
    for flipped in [u8(0x01), 0x80, 0xff] {
      var altered = copy whole
      altered[at] ^= flipped
      expect Entry.from_bytes(altered, 7) is none
    }
  }

  expect Entry.from_bytes(whole + [0], 7) is none
}

test "one valley's entry isn't read as another's" {
  expect Entry.from_bytes(entry_after("").to_bytes(), 8) is none
}

test "an entry whose game is another valley's, or breaks the rules, isn't read" {
  var entry = entry_after("")
  entry.record.progress = each(
    Progress { summer_start: Game.new(8) },
    Progress { summer_start: Game.new(7), moves: [:walk(:north)] },
  )
  expect Entry.from_bytes(entry.to_bytes(), 7) is none
}
