// The pages behind a notice's link, for an owner who may have no token.
import markup
import server/http { Anyone, Response }
import server/page
import server/rules
import server/verbs { Verbs }
import ../recovery { Recovery, link_hash }
import ../state { database }

pub fn add_routes(edit router: http.Router<Text>) {
  // The secret is all that's checked, and another site doesn't have it. Checking the origin too
  // could refuse the page's own button behind a proxy that rewrites Host.
  router.any_origin(open => open.with(http.Options { sensitive: true }, group => {
    group.read("GET /object/:secret", show)
    group.write("POST /object/:secret", object)
  }))
}

// Mail scanners open links, so this only shows the button.
fn show(_: Anyone, secret: Str) -> Response {
  page_for(database.state().linked_recovery(link_hash(secret), Clock.now())?.1)
}

// A limit would let a stranger keep the owner from objecting. This uses `change`, since `write`
// would store a reply for each idempotency key.
fn object(_: Anyone<http.NoLimit>, secret: Str) -> Response {
  hash = link_hash(secret)

  // A guess doesn't get to hold up the changes of others.
  if database.state().linked_recovery(hash, Clock.now()) is none { return page_for(none) }

  page_for(database.change(rules.no_caller(), (state, tx) => {
    tx.allow_when_full()
    state.object(hash, tx.now)
  }))
}

fn page_for(linked: Recovery?) -> Response {
  recovery = linked else return respond(
    404,
    "This link doesn't work",
    """
      <p>It may be incomplete, or too old. If you think that someone else is getting into your
      account, call the help desk.</p>
      """,
  )

  match recovery.stage {
    :gathering | :notifying | :waiting(_) => respond(
      200,
      "Is this you?",
      """
        <p>Someone is recovering your account, <b>{recovery.account}</b>. If it isn't you, cancel it.</p>
        <form method="post"><button type="submit">Cancel this recovery</button></form>
        """,
    )
    :canceled => respond(
      200,
      "Recovery canceled",
      """
        <p>This recovery of <b>{recovery.account}</b> has been canceled, and won't let anyone in.</p>
        """,
    )
    :completed => respond(
      409,
      "It's too late to cancel",
      """
        <p>Someone has already recovered <b>{recovery.account}</b>. If it wasn't you, call the help desk
        now.</p>
        """,
    )
  }
}

const style: Html = """
  <style>
    body \{ font: 1.125rem/1.5 system-ui, sans-serif; max-width: 30rem; margin: auto; padding: 1rem; overflow-wrap: anywhere }
    button \{ font: inherit; width: 100%; padding: 0.75rem }
  </style>
  """

// With `no-referrer`, the secret isn't passed on, and an older browser's form doesn't name an
// origin that the server would look for in HOSTS.
fn respond(status: u16, title: Str, body: Html) -> Response {
  page.html(status, """
    <!doctype html>
    <html lang="en">
    <meta charset="utf-8">
    <meta name="viewport" content="width=device-width, initial-scale=1">
    <title>{title}</title>
    {style}
    <h1>{title}</h1>
    {body}
    </html>
    """)
    .header("cache-control", "no-store")
    .header("referrer-policy", "no-referrer")
}
