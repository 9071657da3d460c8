// The routes that report devices as lost or found.
import json { Json }
import server/http { Request, Response }
import server/verbs { Verbs }
import ../access { Admin, Claimant, Employee }
import ../name { Name }
import ../state { database }
import ../views { ClaimantView }
import ./claimant

pub fn add_routes(edit router: http.Router<Text>) {
  router.write("POST /recovery/lost", report_as_claimant)
  router.write("DELETE /recovery/lost/:device", take_back)
  router.write("POST /me/lost", report_as_owner)
  router.write("POST /accounts/:name/lost", report_as_admin)
  router.write("DELETE /accounts/:name/lost/:device", mark_found)
}

data LostDevices is Json { devices: List<Name> }

fn report_as_claimant(by: Claimant, request: Request, sent: LostDevices) -> ClaimantView {
  claimant.change_and_show(by, request, (state, tx) => {
    state.report_as_claimant(access.callers_recovery(tx), sent.devices, tx.now)
  })
}

fn take_back(by: Claimant, request: Request, device: Name) -> ClaimantView {
  claimant.change_and_show(by, request, (state, tx) => {
    state.take_back(access.callers_recovery(tx), device, tx.now)
  })
}

fn report_as_owner(owner: Employee, request: Request, sent: LostDevices) -> Response {
  report(request, owner.caller, owner.name, sent)
}

fn report_as_admin(admin: Admin, request: Request, name: Name, sent: LostDevices) -> Response {
  report(request, admin.caller, name, sent)
}

fn report(request: Request, caller: http.SignedIn<Text>, name: Str, sent: LostDevices) -> Response {
  database.write(request, caller, (state, tx) => {
    tx.allow_when_full()
    state.report_lost(name, sent.devices, tx.now)
    http.json_of(200, views.of_account(name, state.account(name)))
  })
}

// This is also for a device that has been replaced. The owner can't do it, since their token may
// have been on the device.
fn mark_found(admin: Admin, request: Request, name: Name, device: Name) -> Response {
  database.write(request, admin.caller, (state, _) => {
    state.mark_found(name, device)
    http.empty(204)
  })
}
