// The home-made garages that a player has parked, as they're kept between visits to the page.
import json { Json }
import ./layout { Design, Layout, Obstacle }
import ./ticket { Stamp }

// `title` is the one that the garage was last parked under.
pub data Entry { title: Text, stamps: List<Stamp> }

// The whole layout is the key, so no two garages can ever be taken for one.
pub data Logbook { entries: Map<Layout, Entry> = Map() }

pub Logbook is Json

// Two layouts are one garage if they differ only in the order of their walls and cars.
pub spec fn is_same_garage(a: Layout, b: Layout) -> Bool {
  is_permutation(a.obstacles, b.obstacles)
    and a.pairs == b.pairs
    and a.entrance == b.entrance
    and a.arrival == b.arrival
    and a.bay == b.bay
    and a.shape == b.shape
}

fn rank(it: Obstacle) -> Int {
  (((Int(it.material) * 100 + it.left) * 100 + it.top) * 100 + it.right) * 100 + it.bottom
}

pub fn key_of(layout: Layout) -> Layout {
  claim is_same_garage(result, layout)

  Layout { ..layout, obstacles: layout.obstacles.sorted_by(rank) }
}

pub proof fn each_garage_has_a_key_of_its_own(a: Layout, b: Layout) {
  claim (key_of(a) == key_of(b)) == is_same_garage(a, b)

  if is_same_garage(a, b) {
    permutation_sorted(key_of(a).obstacles, key_of(b).obstacles, (x, y) => rank(x) < rank(y))
  }
}

// It's none if the garage hasn't been parked.
pub fn Logbook.entry_for(self, layout: Layout) -> Entry? { @entries.get(key_of(layout)) }

pub fn Logbook.record(edit self, design: Design, stamps: [Stamp]) {
  spec key = key_of(design.layout)
  claim @entries.get(key) is some(entry) and entry.title == design.title and every stamp: Stamp {
    entry.stamps.has(stamp)
      == (stamps.has(stamp)
        or ((old @entries).get(key) is some(before) and before.stamps.has(stamp)))
  }

  // No other garage is listed, dropped, renamed, or given or denied a stamp.
  claim every other: Layout {
    other == key or @entries.get(other) == (old @entries).get(other)
  }

  earlier = @entry_for(design.layout)?.stamps else []
  @entries[key_of(design.layout)] = Entry {
    title: design.title,
    stamps: Stamp.all.filter(stamp => stamps.has(stamp) or earlier.has(stamp)),
  }
}
