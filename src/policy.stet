// What an administrator defines: the proofs, how much evidence is enough, and how long to wait.
import json { Json }
import ./name { Name }

// How a proof is given: by typing a printed code, by the word of one of the account's colleagues,
// or by the word of the help desk, as after a visit or a call back.
pub type Method = backup_code | colleague | desk

pub type Strength = Int where 1 <= it <= 1_000_000
pub type Devices = List<Name> where it.size <= 8, "can't be more than 8"

pub data Proof { name: Name, method: Method, strength: Strength, devices: Devices }
  where method is not :backup_code or not devices.is_empty(),
    "a backup code needs a device that stands for its sheet, so that it can be reported lost"

pub Proof is Json

// Finding the strongest independent proofs takes exponential time at worst. This limit and the one
// on devices keep it well inside a request's CPU time, which test/run.stet tries.
pub type Proofs = List<Proof>
  where it.size <= 20, "can't be more than 20",
    it.all(proof => it.count(other => other.name == proof.name) == 1), "can't repeat a name",
    it.count(proof => proof.method is :backup_code) <= 1,
    "can have only one backup code, since all codes come from one sheet"

pub type Seconds = Int where 1 <= it <= 90 * 86_400
pub type FailureLimit = Int where 1 <= it <= 1000

pub data Policy {
  proofs: Proofs,
  strength_needed: Strength,
  wait_seconds: Seconds,
  max_failures: FailureLimit = 5,
  lockout_seconds: Seconds = 3600,
}

pub Policy is Json

// The devices that stand for the sheet of backup codes.
pub fn Policy.sheet_devices(self) -> List<Name> {
  claim every device: Name {
    result.has(device)
      == any proof in @proofs { proof.method is :backup_code and proof.devices.has(device) }
  }

  @proofs.filter(proof => proof.method is :backup_code).flat_map(proof => proof.devices)
}

// Nobody can recover an account until an administrator has defined some proofs.
pub const no_proofs = Policy { proofs: [], strength_needed: 1, wait_seconds: 86_400 }
