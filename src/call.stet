// A video call as one viewer sees it, and a choice of video for that viewer.
import json { Json }

part proofs/call

// A speed in kilobits a second. The old C function counts in 32 bits, which sets the limit.
pub const max_kbps = 4_294_967_295
pub type Kbps = Int where 0 <= it <= max_kbps
pub type Bitrate = Int where 1 <= it <= max_kbps
pub type Pixels = Int where it >= 1

pub data Level { height: Pixels, kbps: Bitrate }

// Two levels may have the same height, as when a screen is sent at two frame rates.
pub type Levels = List<Level>
  where every i in 1..it.size {
    it[i - 1].kbps < it[i].kbps and it[i - 1].height <= it[i].height
  }, "each level needs more kbps than the one before, and at least its height"

pub type Role = screen | speaker | listener
pub type Tile = hidden | height(Pixels)

pub data Person {
  name: Text,
  role: Role = :listener,
  tile: Tile,
  needs_height: Pixels? = none,
  levels: Levels,
}

// Someone has no need only if `needs_height` is left out. A `null` there is refused, like any other
// value that isn't a height.
pub Person is Json { null_is_none = false }

pub data Call { audio_kbps: Kbps, people: List<Person> }

pub Call is Json

// Which of a person's levels the viewer gets. 0 is no video, and 1 is their lowest level.
pub type Quality = Size

// One quality for each person, in the call's order.
pub type Selection = List<Quality>

// Claims and spec functions look at the tile themselves, so that they check this too.
pub fn Person.is_visible(self) -> Bool { @tile is not :hidden }

pub fn Person.kbps_at(self, quality: Quality) -> Kbps {
  require quality <= @levels.size

  if quality == 0 { 0 } else { @levels[quality - 1].kbps }
}

// The lowest quality that meets the person's need. It's 0, which every quality meets, if they have
// no need.
pub fn Person.needed_quality(self) -> Quality {
  claim never panics
  claim result <= @levels.size
  claim (result == 0) == (@needs_height is none or @tile is :hidden or @levels.is_empty())

  // A level meets the need if it's as tall as was asked, fills the tile, or is as tall as any.
  claim if @needs_height is some(asked) and @tile is :height(rows) {
    every at, level in @levels {
      (at + 1 >= result)
        == (level.height >= asked
          or level.height >= rows
          or every other in @levels { other.height <= level.height })
    }
  }

  asked = @needs_height else return 0
  :height(tile) = @tile else return 0
  tallest = @levels.last() else return 0
  height = min(asked, min(tile, tallest.height))
  @levels.partition_point(level => level.height < height) + 1
}

// The index that the person at `who` has among the visible people.
pub spec fn place(call: Call, who: Int) -> Int {
  call.people[..who.clamp(0, call.people.size)].count(person => person.tile is not :hidden)
}

pub spec fn is_visible_at(call: Call, who: Int) -> Bool {
  0 <= who < call.people.size and call.people[who].tile is not :hidden
}

// Says whether `visible` has the same audio as `whole`, and just its visible people, in their
// order.
pub spec fn is_visible_part(visible: Call, whole: Call) -> Bool {
  visible.audio_kbps == whole.audio_kbps
    and visible.people.size == whole.people.count(person => person.tile is not :hidden)
    and (every who, person in whole.people {
      if is_visible_at(whole, who) {
        0 <= place(whole, who) < visible.people.size and visible.people[place(whole, who)] == person
      }
    })
    and every at in 0..visible.people.size {
      any who in 0..whole.people.size { is_visible_at(whole, who) and place(whole, who) == at }
    }
}

// Says whether a selection for a whole call gives the hidden people no video, and everyone else
// what a selection for its visible part does.
pub spec fn is_same_video(
  whole: Call,
  of_whole: [Quality],
  visible: Call,
  of_visible: [Quality],
) -> Bool {
  of_whole.size == whole.people.size
    and of_visible.size == visible.people.size
    and every who, quality in of_whole {
      if is_visible_at(whole, who) {
        of_visible.get(place(whole, who)) == quality
      } else {
        quality == 0
      }
    }
}

pub fn Call.visible_count(self) -> Size { @people.count(person => person.is_visible()) }

// Returns the call's visible part. Hidden people get no video from the ladder or from the old
// formula, and don't change anyone else's. So work that's repeated at many speeds is done without
// them.
pub fn Call.without_hidden(self) -> Call {
  claim is_visible_part(result, self)

  proof visible_people_have_places(self, @people.size)
  Call { audio_kbps: @audio_kbps, people: @people.filter(person => person.is_visible()) }
}

// Says whether a selection gives each person either no video or a level that they send.
pub fn Call.offers(self, selection: [Quality]) -> Bool {
  selection.size == @people.size
    and every who in 0..@people.size { selection[who] <= @people[who].levels.size }
}

// What it takes to send one person at a quality. It's for claims, so it doesn't call `kbps_at`.
pub spec fn stream_cost(person: Person, quality: Int) -> Int {
  if 1 <= quality <= person.levels.size { person.levels[quality - 1].kbps } else { 0 }
}

pub spec fn video_cost(call: Call, selection: [Quality]) -> Int {
  range_list(0, call.people.size).sum(who => cost_of(call, selection, who))
}

pub spec fn cost_of(call: Call, selection: [Quality], who: Int) -> Int {
  person = call.people.get(who) else return 0
  quality = selection.get(who) else return 0
  stream_cost(person, quality)
}

pub fn Call.video_kbps(self, selection: [Quality]) -> Int {
  require @offers(selection)
  claim result == video_cost(self, selection)

  var total = 0
  for who, person in @people { total += person.kbps_at(selection[who]) }
  total
}

pub fn Call.left_after_audio(self, bandwidth: Kbps) -> Kbps { max(bandwidth - @audio_kbps, 0) }
