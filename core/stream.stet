// What a synthesizer needs of the events that it's sent. The claims in the other modules are
// written in these terms, which look only at the events.

import ./sounds { Ending, NoteEvent }

pub spec fn starts(events: [NoteEvent], pitch: Int) -> Int {
  events.count(event => event is :start(started, _) and started == pitch)
}

pub spec fn ends(events: [NoteEvent], pitch: Int) -> Int {
  events.count(event => event is :end(ended, _) and ended == pitch)
}

pub spec fn ends_for(events: [NoteEvent], pitch: Int, why: Ending) -> Int {
  events.count(event => event is :end(ended, reason) and ended == pitch and reason == why)
}

// How many events start, bend or end a pitch.
pub spec fn mentions(events: [NoteEvent], pitch: Int) -> Int {
  events.count(event => match event {
    :start(own, _) | :bend(own, _) | :end(own, _) => own == pitch
  })
}

pub spec fn has_only_bends(events: [NoteEvent]) -> Bool {
  every event in events { event is :bend(_, _) }
}

pub spec fn has_only_releases(events: [NoteEvent]) -> Bool {
  every event in events { event is :end(_, :released) }
}

// How many notes have started and not ended.
pub spec fn voices_in_use(events: [NoteEvent]) -> Int {
  events.count(event => event is :start(_, _)) - events.count(event => event is :end(_, _))
}

// A note starts only if its pitch is silent and a voice is free, and it bends or ends only while
// it's sounding. So no note ends twice.
pub spec fn may_follow(before: [NoteEvent], event: NoteEvent, limit: Int) -> Bool {
  match event {
    :start(pitch, _) =>
      starts(before, pitch) == ends(before, pitch) and voices_in_use(before) < limit
    :bend(pitch, _) | :end(pitch, _) => starts(before, pitch) == ends(before, pitch) + 1
  }
}

pub spec fn is_playable(events: [NoteEvent], limit: Int) -> Bool {
  last = events.last() else return true
  before = events[..events.size - 1]
  is_playable(before, limit) and may_follow(before, last, limit)
}

pub proof fn stays_playable(sent: [NoteEvent], unsent: [NoteEvent], event: NoteEvent, limit: Int) {
  require is_playable(sent + unsent, limit) and may_follow(sent + unsent, event, limit)
  claim is_playable(sent + (unsent + [event]), limit)
}
