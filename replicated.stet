// Add-wins sets and nested maps that several replicas can edit at once, and reconcile later.
//
// Each edit returns a small delta, which you deliver to the other replicas in any order and any
// number of times. Replicas that have received the same deltas hold the same contents. A removal
// only affects the additions that its replica had seen, and leaves no tombstone.

pub module

import ./delta
import ./seen
import ./set

pub type Addition<Item> = delta.Addition<Item>

// One replica of a set.
pub type AddWinsSet<Element: Key + Ordered + Copy + Owned> = set.AddWinsSet<Element>

// What an edit returns, for the other replicas to apply.
pub type Delta<Item: Equal + Copy + Owned> = delta.Delta<Item>

pub type Tag = seen.Tag
pub type TagReused = delta.TagReused
pub type CounterExhausted = delta.CounterExhausted
