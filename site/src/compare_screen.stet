// The first screen, where two builds are compared.
import ./layout { Shell }

view CompareScreen() at "/" in Shell {
  <h1>"Compare builds"</h1>
  <p class="empty">"There's nothing to compare yet."</p>
}
