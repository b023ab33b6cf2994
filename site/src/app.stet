// The page: a map of the city.
import ./page/map { CityMap }

view Page() {
  <main>
    <CityMap/>
  </main>
}
