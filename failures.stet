// The ways that a call can fail.

part of delta

// Two different items have the same tag. Two replicas share an identity, or one was restored from a
// snapshot that's older than a delta that it had sent, or an item was changed on its way.
pub data TagReused { tag: Tag }

TagReused is Shown {
  fn text(self) -> Text {
    "replica {@tag.replica} used counter {@tag.counter} for two items"
  }
}

// A replica's counter would pass the largest Int, which in practice takes a forged delta.
pub data CounterExhausted {}

CounterExhausted is Shown {
  fn text(self) -> Text { "the replica's counter can't go any higher" }
}

// A snapshot has seen a tag of the replica's own that's beyond the replica's counter. So the
// replica came from a save that's out of date, and has to be restored under a new identity.
pub data OutOfDate {}

OutOfDate is Shown {
  fn text(self) -> Text {
    "the replica is out of date, since the snapshot has seen its later tags"
  }
}
