// What a player has achieved, as it's kept between visits to the page.
import json { Json }
import ./ticket { Stamp }

// `level` is a level's number.
pub data Parking { level: Int, stamps: List<Stamp> }

pub data Progress { parkings: List<Parking> = [] }

Parking is Json
pub Progress is Json

pub fn Progress.has_parked(self, level: Int) -> Bool { @parkings.any(it => it.level == level) }

pub fn Progress.has_stamp(self, level: Int, stamp: Stamp) -> Bool {
  @parkings.any(it => it.level == level and it.stamps.has(stamp))
}

pub fn Progress.first_unparked(self, from: Int) -> Int {
  var level = from
  while @has_parked(level) { level += 1 }
  level
}

// All the attempts at each level from `first` on, as one entry for the level.
pub fn Progress.summary_from(self, first: Int) -> List<Parking> {
  // No level that's been parked is out of reach, and no other is listed.
  claim every level: Int {
    result.any(it => it.level == level) == (level >= first and @has_parked(level))
  }

  claim every later in 0..result.size {
    every earlier in 0..later { result[earlier].level < result[later].level }
  }

  claim every entry in result {
    every stamp: Stamp { entry.stamps.has(stamp) == @has_stamp(entry.level, stamp) }
  }

  var levels = List<Int>()
  for at, parking in @parkings {
    invariant every level: Int {
      levels.has(level) == (level >= first and @parkings[..at].any(it => it.level == level))
    }

    invariant every later in 0..levels.size {
      every earlier in 0..later { levels[earlier] != levels[later] }
    }

    if parking.level >= first and not levels.has(parking.level) { levels.push(parking.level) }
  }

  levels.sort()
  levels.map(level => Parking {
    level,
    stamps: Stamp.all.filter(stamp => @has_stamp(level, stamp)),
  })
}

pub fn Progress.record(edit self, level: Int, stamps: [Stamp]) {
  claim @has_parked(level) and every stamp in stamps { @has_stamp(level, stamp) }

  // A worse attempt never costs a stamp.
  claim every other: Int {
    every stamp: Stamp {
      if (old self).has_stamp(other, stamp) { @has_stamp(other, stamp) }
    }
  }

  // Nothing is recorded that wasn't earned, here or in another garage.
  claim every other: Int {
    @has_parked(other) == (other == level or (old self).has_parked(other))
  }

  claim every other: Int {
    every stamp: Stamp {
      if @has_stamp(other, stamp) {
        (old self).has_stamp(other, stamp) or (other == level and stamps.has(stamp))
      }
    }
  }

  if @has_parked(level) and stamps.all(stamp => @has_stamp(level, stamp)) { return }
  @parkings.push(Parking { level, stamps })
}
