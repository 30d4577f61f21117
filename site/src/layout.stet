// Where the player left each cutter that's still to press. Each has a key of its own in storage, so
// a drag needn't rewrite the whole save, and two tabs keep each other's cutters.
import json

import ./rules/catalog { SlabNumber }
import ./rules/cutter { Cutter }
import ./rules/shapes { Shape }

pub fn recall(number: SlabNumber, shape: Shape) -> Cutter? {
  saved = try json.try_decode<Cutter>(try Storage.get(:local, key_of(number, shape)))

  // The text may have been damaged, so that it names another shape or a place over the edge.
  Cutter { ..saved, shape }.moved_to(saved.x, saved.y)
}

// If storage is full, play goes on, and the next press or hint says that it can't be saved.
pub fn remember(number: SlabNumber, cutter: Cutter) {
  _ = Storage.set(:local, key_of(number, cutter.shape), json.encode(cutter))
}

pub fn forget(number: SlabNumber, shape: Shape) {
  _ = Storage.set(:local, key_of(number, shape), none)
}

fn key_of(number: SlabNumber, shape: Shape) -> Text { "cut-and-knead-cutter-{number}-{shape.name}" }
