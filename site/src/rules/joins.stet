// Cuts a piece that's too big for the paper into spans that are glued together again. All lengths
// here are whole millimeters.

pub const flap_size = 12

// The length that a sheet has for one part. It has to hold a flap and some of the piece.
pub type Room = Int where flap_size < it <= 1000

// The artwork from `from` to `to`, and then a blank flap that goes under the next span.
pub data Span { from: Int, to: Int, flap: Int }

pub fn Span.length(self) -> Int { @to - @from + @flap }

pub fn split(from: Int, to: Int, room: Room) -> List<Span> {
  require from < to

  // Laid edge to edge, the spans are the piece, with nothing lost and nothing repeated.
  claim result.size > 0 and result[0].from == from and result[result.size - 1].to == to
  claim every i in 1..result.size { result[i].from == result[i - 1].to }
  claim every x in from..to {
    any span in result { span.from <= x < span.to }
  }

  claim every later in 0..result.size {
    every earlier in 0..later { result[earlier].to <= result[later].from }
  }

  // Every join has a flap, and the far end has none.
  claim every i, span in result {
    span.flap == (if i < result.size - 1 { flap_size } else { 0 })
  }

  claim every span in result {
    from <= span.from < span.to <= to and span.to - span.from + span.flap <= room
  }

  claim (result.size == 1) == (to - from <= room)

  var spans = List<Span>(), at = from
  while to - at > room {
    spans.push(Span { from: at, to: at + room - flap_size, flap: flap_size })
    at += room - flap_size
  }

  spans.push(Span { from: at, to, flap: 0 })
  spans
}

// The least room that needs no more spans than `room` does, which makes them about equal.
pub fn even_room(length: Int, room: Room) -> Room {
  claim result <= room

  if length <= room { return room }
  count = (length - flap_size).ceil_div(room - flap_size)
  (length - flap_size).ceil_div(count) + flap_size
}

test "a piece that's a millimeter too long gets a join" {
  expect split(-20, 80, 100) == [Span { from: -20, to: 80, flap: 0 }]
  expect split(-20, 81, 100)
    == [Span { from: -20, to: 68, flap: 12 }, Span { from: 68, to: 81, flap: 0 }]
  expect split(-20, 81, even_room(101, 100)).map(span => span.length()) == [57, 56]
}

test "evening the spans out never adds a join" (extra: u16, room: Room) {
  length = Int(extra) + 1
  expect split(0, length, even_room(length, room)).size == split(0, length, room).size
}
