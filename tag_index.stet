// What a set's index and a map's have in common, which is how they keep in step with a state.

import ./delta { Changes, lists }
import ./seen { Tag }

// Holds each live tag of a state, under the item that the tag is on.
internal trait TagIndex: Owned {
  type Item: Equal + Copy + Owned

  spec holds(self, item: Self.Item, tag: Tag) -> Bool
  add(edit self, item: Self.Item, tag: Tag)
  remove(edit self, item: Self.Item, tag: Tag)
}

// Follows what a merge did to the state that this is an index of.
internal fn TagIndex.update(edit self, changes: Changes<Self.Item>) {
  claim every e: Self.Item {
    every t: Tag {
      @holds(e, t)
        == (lists(changes.gained, e, t)
          or ((old self).holds(e, t) and not lists(changes.dropped, e, t)))
    }
  }

  for at, addition in changes.dropped {
    invariant every e: Self.Item {
      every t: Tag {
        @holds(e, t) == ((old self).holds(e, t) and not lists(changes.dropped[..at], e, t))
      }
    }

    @remove(addition.item, addition.tag)
  }

  spec kept = self
  for at, addition in changes.gained {
    invariant every e: Self.Item {
      every t: Tag {
        @holds(e, t) == (kept.holds(e, t) or lists(changes.gained[..at], e, t))
      }
    }

    @add(addition.item, addition.tag)
  }
}
