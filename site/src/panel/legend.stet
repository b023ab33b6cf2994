// What the colors on the map mean, and which keys work.
import widgets/shortcuts
import ../page/keys

pub view Legend() {
  <section class="muted">
    <p><b class="bike">"Teal"</b>" is a bike, in a dock, in a van or on the road."</p>
    <p><b class="walker">"Red"</b>" is an empty dock, a walker or a fresh footprint."</p>
    <p><b class="overflow">"Orange"</b>" is a full dock, or a rider that it turned away."</p>
    <details>
      <summary>"Keys"</summary>
      <shortcuts.Sheet commands={keys.commands}/>
      <p>
        "On the map, the arrows pan, and + and − zoom. "
        "With Add dock, the arrows choose a corner, and Enter puts a dock there."
      </p>
    </details>
  </section>
}
