// The policies that scenes send. These aren't the server's own types, so a scene can send one that
// makes no sense, and would notice a field that was renamed.
import json { Json }

// A field that's none is left out of the request.
pub data Proof { name: Text, method: Text, strength: Int, devices: List<Text>? }

pub data Policy {
  strength_needed: Int,
  wait_seconds: Int,
  max_failures: Int? = none,
  lockout_seconds: Int? = none,
  proofs: List<Proof>,
}

pub Policy is Json

pub fn Policy.needing(self, strength: Int) -> Policy {
  Policy { ..self, strength_needed: strength }
}

pub fn Policy.with_wait(self, seconds: Int) -> Policy { Policy { ..self, wait_seconds: seconds } }

pub fn Policy.with_proof(self, name: Str, change: fn(edit Proof)) -> Policy {
  var policy = copy self
  at = @proofs.find_where(proof => proof.name == name) else panic("the policy has that proof")
  change(edit policy.proofs[at])
  policy
}

// The example in README.md.
pub const example_policy = Policy {
  strength_needed: 100,
  wait_seconds: 2,
  proofs: [
    Proof { name: "code", method: "backup_code", strength: 60, devices: ["code-sheet"] },
    Proof { name: "call", method: "desk", strength: 50, devices: ["phone"] },
    Proof { name: "video", method: "colleague", strength: 50, devices: ["phone"] },
    Proof { name: "visit", method: "desk", strength: 40, devices: [] },
  ],
}

// This has two proofs for each kind of witness, a wait of a day, and a lockout after three
// failures.
pub const five_proof_policy = Policy {
  strength_needed: 100,
  wait_seconds: 86_400,
  max_failures: 3,
  lockout_seconds: 3600,
  proofs: [
    Proof { name: "code", method: "backup_code", strength: 60, devices: ["sheet"] },
    Proof { name: "call", method: "desk", strength: 50, devices: ["phone"] },
    Proof { name: "video", method: "colleague", strength: 50, devices: ["phone"] },
    Proof { name: "vouch", method: "colleague", strength: 40, devices: [] },
    Proof { name: "visit", method: "desk", strength: 45, devices: ["badge"] },
  ],
}

// This takes two people at the desk and a colleague, and has no code.
pub const three_people_policy = Policy {
  strength_needed: 3,
  wait_seconds: 2,
  proofs: [
    Proof { name: "d1", method: "desk", strength: 1, devices: [] },
    Proof { name: "d2", method: "desk", strength: 1, devices: [] },
    Proof { name: "c1", method: "colleague", strength: 1, devices: [] },
  ],
}
