// The stations that the worker is serving, and which of them has to make way for a new one.
import net

const shortest_silence = 10s

// What the worker is doing for a station: waiting for its next line, acting on one, or writing the
// answer, which lasts for as long as the station won't read it.
pub type Activity = listening | deciding | answering

pub data Station {
  connection: net.ConnId,
  // When its last whole line was taken, or else when it was taken on.
  silent_since: MonotonicTime,
  activity: Activity = :listening,
}

pub type Room = Int where it >= 1

// What to do about a station that wants to be taken on.
pub type Advice = take_on | drop(id: Int, Station) | wait(Duration)

pub type Roster { room: Room, stations: Map<Int, Station> = Map(), last_id: Int = 0 }

pub fn Roster.new(room: Room) -> Roster { Roster { room } }

pub fn Roster.advise(self, now: MonotonicTime) -> Advice {
  // While there's room, nobody is dropped or kept waiting.
  claim (result is :take_on) == (@stations.size < @room)

  // Only the station that has been silent longest is dropped, and only after 10 seconds.
  claim if result is :drop(id, dropped) {
    @stations.has(id)
      and identical(@stations[id], dropped)
      and now - dropped.silent_since >= 10s
      and every _, other in @stations { dropped.silent_since <= other.silent_since }
  }

  // A new station never waits past the time when there's one to drop.
  claim if result is :wait(length) {
    length > 0s and every _, station in @stations { now - station.silent_since + length <= 10s }
  }

  if @stations.size < @room { return :take_on }
  quietest = @stations.entry_list().min_by(entry => entry.value.silent_since)
    else panic("a full roster has a station")

  silence = now - quietest.value.silent_since
  if silence < shortest_silence { return :wait(shortest_silence - silence) }
  :drop(quietest.key, quietest.value)
}

// Returns the new station's id.
pub fn Roster.add(edit self, connection: net.ConnId, now: MonotonicTime) -> Int {
  @last_id += 1
  @stations[@last_id] = Station { connection, silent_since: now }
  @last_id
}

// A station's task may still be running when it has been dropped, so these allow for any id.
pub fn Roster.remove(edit self, id: Int) { @stations.swap_remove(id) }

pub fn Roster.note(edit self, id: Int, activity: Activity, now: MonotonicTime) {
  edit station = @stations.get(id) else return
  station.activity = activity
  if activity is :answering { station.silent_since = now }
}
