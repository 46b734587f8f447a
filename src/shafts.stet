// The shafts that clients have defined, which all connections share. A shaft's id is a hash of its
// description, so an id never comes to mean another shaft, and a forgotten one can be sent again.
import codec
import json
import lru { Lru }
import sha256
import ./shaft { Shaft }

const max_shafts = 1000

pub shared port Shafts = Recent { get, put }

pub type Recent { shafts: Lru<Text, Frozen<Shaft>> }

pub fn new(capacity: Size = max_shafts) -> Recent { Recent { shafts: Lru.new(capacity, capacity) } }

fn Recent.get(edit self, id: Str) -> Frozen<Shaft>? { @shafts.get(id) }

fn Recent.put(edit self, id: Str, take shaft: Frozen<Shaft>) { _ = @shafts.put(id, shaft, 1) }

pub data Defined { id: Text, shaft: Frozen<Shaft>, is_new: Bool }

// Nothing here waits, so of several clients that define the same shaft, only one finds it new.
pub fn define(take shaft: Shaft) -> Defined {
  id = codec.hex(sha256.sha256(json.encode(shaft))[..16])
  if Shafts.get(id) is some(known) { return Defined { id, shaft: known, is_new: false } }

  shaft.validate()
  kept = Frozen.of(shaft)
  Shafts.put(id, kept)
  Defined { id, shaft: kept, is_new: true }
}
