// The media team's old formula. legacy.c answers the port, by calling c/equal_share.c.
import ./call { Call, Kbps, Quality, Selection }

pub data Stream { is_visible: Bool, level_kbps: List<u32> }

pub port Legacy {
  // Returns a quality for each stream.
  divide(bandwidth_kbps: u32, audio_kbps: u32, streams: [Stream]) readonly -> List<u32>
}

// Asks the C function what it would send at this bandwidth.
pub fn select(call: Call, bandwidth: Kbps) -> Selection {
  claim call.offers(result)

  streams = call.people.map(person => Stream {
    is_visible: person.tile is not :hidden,
    level_kbps: person.levels.map(level => u32(level.kbps)),
  })

  answer = Legacy.divide(u32(bandwidth), u32(call.audio_kbps), streams)
  selection: Selection = answer.map(quality => Quality(quality))
  if not call.offers(selection) { panic("the C function chose a level that nobody sends") }
  selection
}
