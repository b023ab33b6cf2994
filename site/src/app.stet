// The page: a map of the city, beside a panel that explains it.
import site
import widgets/dialog
import widgets/toasts
import widgets/tooltips
import ./page/keys
import ./page/map { CityMap }
import ./panel/advocate { Advocate }
import ./panel/details { Details }
import ./panel/hillside { Hillside }
import ./panel/legend { Legend }
import ./panel/score { Score }
import ./panel/time_bar { TimeBar }
import ./panel/trial_buttons { TrialButtons }
import ./panel/van_reports { VanReports }

// A trial takes about half a second as Wasm, and five times that as JavaScript.
const config = site.Config { wasm: ["site/src/trial"] }

view Page() {
  <main class="light" on.keydown={keys.press(event)}>
    <aside>
      <h1>"All the Bikes Roll Downhill"</h1>
      <p class="muted">
        "Why is the dock always empty? Everyone will coast down, and few will pedal back up."
      </p>
      <TimeBar/>
      <Advocate/>
      <TrialButtons/>
      <Hillside/>
      <Details/>
      <Score/>
      <VanReports/>
      <Legend/>
    </aside>
    <CityMap/>
    <dialog.ConfirmDialog/>
    <toasts.ToastList/>
    <tooltips.Tooltips/>
  </main>
}
