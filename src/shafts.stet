// The shafts that clients have defined, which all connections share. A shaft's id is a hash of its
// description, so an id never comes to mean another shaft, and a forgotten one can be sent again.
import codec
import json
import lru { Lru }
import sha256
import ./refusal { Refusal }
import ./shaft { Shaft }
import ./stiffness { Stiffness }

const max_shafts = 1000

pub shared port Shafts = Recent { get, put }

pub type Recent { shafts: Lru<Text, Frozen<Stiffness>> }

pub fn new(capacity: Size = max_shafts) -> Recent { Recent { shafts: Lru.new(capacity, capacity) } }

fn Recent.get(edit self, id: Str) -> Frozen<Stiffness>? { @shafts.get(id) }

fn Recent.put(edit self, id: Str, take stiffness: Frozen<Stiffness>) {
  _ = @shafts.put(id, stiffness, 1)
}

pub data Defined { id: Text, stiffness: Frozen<Stiffness>, is_new: Bool }

// Nothing here waits, so however many clients define a shaft, its stiffness is worked out once.
pub fn define(take shaft: Shaft) -> Defined {
  id = id_of(shaft)
  if Shafts.get(id) is some(known) { return Defined { id, stiffness: known, is_new: false } }

  stiffness = Frozen.of(Stiffness(shaft))
  Shafts.put(id, stiffness)
  Defined { id, stiffness, is_new: true }
}

// A shaft with no bodies keeps the id that clients knew it by before there were any.
fn id_of(shaft: Shaft) -> Text {
  codec.hex(sha256.sha256(json.encode(shaft).replace(`,"bodies":[]`, ""))[..16])
}

pub fn find(id: Str) -> Frozen<Stiffness> {
  Shafts.get(id)
    else fail Refusal { code: :unknown_shaft, message: "no shaft has that id, so define it again" }
}
