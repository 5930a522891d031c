// Counts how often each address is asked for. A reader never waits for the disk: visits are tallied
// in memory and saved every few seconds, so a crash loses the last few.
import tasks
import server/http
import server/rules
import ./catalog { Place }
import ./state { database }

const save_period = 5s
const rows_per_change = 5_000

// Only published files are counted, so a client can't grow this by making addresses up.
pub type Unsaved { counts: Map<Place, Int> = Map() }

pub fn Unsaved.new() -> Unsaved { Unsaved {} }

pub fn Unsaved.add(edit self, place: Place, visits: Int) {
  @counts.get_or_insert(place, 0) += visits
}

pub fn Unsaved.take_all(edit self) -> Map<Place, Int> { replace(edit @counts, Map()) }

pub locked port Tally = Unsaved { add, take_all }

pub fn count(place: Place) { Tally.add(place, 1) }

pub fn add_saver(edit router: http.Router<Text>) {
  router.background(() => {
    while tasks.sleep(save_period) is :woke { tasks.uncanceled(30s, save) }
    tasks.uncanceled(5s, save)  // The server is stopping.
  })
}

fn save() {
  for batch in Tally.take_all().entry_list().chunks(rows_per_change) {
    save_batch(batch) catch e {
      Log.line("couldn't save the counts of visits: {e}")

      // If the batch may have been saved after all, it's dropped and not counted twice.
      if e.had_no_effect() {
        for entry in batch { Tally.add(entry.key, entry.value) }
      }
    }
  }
}

fn save_batch(batch: [MapEntry<Place, Int>]) {
  database.change(rules.no_caller(), (state, _) => {
    for entry in batch {
      key = (entry.key.release, entry.key.path)
      state.visits.put(key, (state.visits.get(key) else 0) + entry.value)
    }
  })
}
