// Infers anew the links that an earlier build stored, so that published releases get today's
// answers. Corrections and visits are kept apart from links, and stay as they are.
import server/rules
import server/store
import ./publishing { link_release }
import ./state { database }
import ./texts { batches_for, Texts }

// This runs before the server listens. Each release is a change of its own, so a start that's cut
// short loses little.
pub fn renew_links() {
  for pair in database.state().catalog.links.all().keys() {
    (from, to) = pair
    if not database.state().catalog.links_between(from, to).is_outdated() { continue }

    Log.line("linking release {to} to its neighbors again")
    batches = store.read_state(database.state(), state => batches_for(state, to))
    texts = Texts.gather(batches, batch => {
      store.read_state(database.state(), state => Texts.of(state.contents, batch))
    })

    new = store.read_state(database.state(), state => {
      link_release(state, to, state.catalog.release(to).manifest, texts)
    })

    database.change(rules.no_caller(), (state, _) => state.catalog.renew_links(new))
  }
}
