// Runs the search for a par off the page's own thread. Stopping its caller stops it too.
import worker
import ./layout { Layout }
import ./par { Finding, Solved }

// Each layout that has been solved since the page was loaded, by its code.
var solved = Map<Text, Solved>()

// Returns none if the search's script couldn't be loaded.
pub fn find(layout: Layout) -> Finding? {
  if @solved.get(layout.code()) is some(known) { return :par(known) }
  finding = try await worker.run(() => par.find(layout))
  if finding is :par(found) { @solved[layout.code()] = found }
  finding
}
