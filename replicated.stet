// Add-wins sets and nested maps that several replicas can edit at once, and reconcile later.
//
// Each edit returns a small delta, which you deliver to the other replicas in any order and any
// number of times. Replicas that have received the same deltas hold the same contents. A removal
// only affects the additions that its replica had seen, and leaves no tombstone.

pub module

import ./counters
import ./delta
import ./map
import ./path_index
import ./seen
import ./set
import ./summary

// One replica of a set.
pub type AddWinsSet<Element: Key + Ordered + Copy + Owned> = set.AddWinsSet<Element>

// One replica of a map, in which each path of keys holds a set of elements and further keys.
pub type NestedMap<K: Key + Ordered + Copy + Owned, Element: Key + Ordered + Copy + Owned> =
  map.NestedMap<K, Element>

// An element of a map, with its path.
pub type Entry<K, Element> = path_index.Entry<K, Element>

// What an edit returns, for the other replicas to apply. A set's Items are its elements.
pub type Delta<Item: Equal + Copy + Owned> = delta.Delta<Item>

// A map's Items are its entries.
pub type MapDelta<K: Key + Ordered + Copy + Owned, Element: Key + Ordered + Copy + Owned> =
  map.MapDelta<K, Element>

// A delta as plain data, and its parts.
pub type PlainDelta<Item> = delta.PlainDelta<Item>
pub type Addition<Item> = delta.Addition<Item>
pub type Run = seen.Run
pub type Tag = seen.Tag

// Which tags a set, a map or a delta has seen, and which of those are live.
pub type Summary = summary.Summary

// A summary as plain data, and its parts.
pub type PlainSummary = summary.PlainSummary
pub type ReplicaSummary = summary.ReplicaSummary
pub type Span = counters.Span

// Where one side stands to another: `same`, `ahead`, `behind` or `apart`.
pub type Standing = summary.Standing

// How much a replica is keeping track of.
pub type Bookkeeping = delta.Bookkeeping

// The ways that a call can fail.
pub type TagReused = delta.TagReused
pub type CounterExhausted = delta.CounterExhausted
pub type OutOfDate = delta.OutOfDate
