// The page: a map of the city, beside a panel that explains it.
import widgets/toasts
import widgets/tooltips
import ./page/map { CityMap }
import ./page/time_bar { TimeBar }

view Page() {
  <main class="light">
    <aside>
      <h1>"All the Bikes Roll Downhill"</h1>
      <TimeBar/>
    </aside>
    <CityMap/>
    <toasts.ToastList/>
    <tooltips.Tooltips/>
  </main>
}
